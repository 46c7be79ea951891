// The terms in which claims say what a move does. Each compares the kitchen with an earlier one.
part of kitchen

pub spec fn Kitchen.has_moods_of(self, earlier: Kitchen) -> Bool {
  every sister: Sister { @mood(sister) == earlier.mood(sister) }
}

// The treat has turned the mood of each sister who was named, or of both if neither was. No other
// mood has changed, and no card.
pub spec fn Kitchen.is_treated(self, earlier: Kitchen, treat: Treat, named: [Sister]) -> Bool {
  @deck == earlier.deck and every sister: Sister {
    if named.is_empty() or named.has(sister) {
      treat.turns(earlier.mood(sister), @mood(sister))
    } else {
      @mood(sister) == earlier.mood(sister)
    }
  }
}

// She's now in that mood, and her twin's is as it was.
pub spec fn Kitchen.has_turned(self, earlier: Kitchen, sister: Sister, mood: Mood) -> Bool {
  @mood(sister) == mood and @mood(sister.twin()) == earlier.mood(sister.twin())
}

// No card that was in the deck has changed hands or had a tile changed, but for that one.
pub spec fn Kitchen.has_cards_of(self, earlier: Kitchen, but_for: Size?) -> Bool {
  @deck.size >= earlier.deck.size
    and every at, memory in earlier.deck { but_for == at or @deck[at].card == memory.card }
}

// The same cards are settled as before, but perhaps for that one.
pub spec fn Kitchen.has_settled_of(self, earlier: Kitchen, but_for: Size?) -> Bool {
  every at, memory in @deck {
    but_for == at or memory.is_settled == (at < earlier.deck.size and earlier.deck[at].is_settled)
  }
}

// Both sisters tell the card as it truly was.
pub spec fn Kitchen.is_told_truly(self, at: Size) -> Bool {
  every slot: Slot { @deck[at].card.at(slot).mistaken() is none }
}

// If the card is the worst day, its carrier is fond.
pub spec fn Kitchen.is_willing(self, at: Size) -> Bool {
  if @deck[at].subject is :worst_day(day) { @mood(day.carrier) == :fond } else { true }
}

// The card is the worst day, and its carrier has only now said why.
pub spec fn Kitchen.has_just_shared(self, earlier: Kitchen, at: Size) -> Bool {
  earlier.deck[at].subject is :worst_day(_)
    and not earlier.deck[at].is_settled
    and @deck[at].is_settled
}

// She has put the truth in place of that false tile, on the record, and no other tile has changed.
// It leaves her wistful, unless it brought out the whole of the worst day.
pub spec fn Kitchen.has_owned_up(
  self,
  earlier: Kitchen,
  at: Size,
  slot: Slot,
  sister: Sister,
) -> Bool {
  (was, card) = (earlier.deck[at].card, @deck[at].card)
  @has_cards_of(earlier, at)
    and card.holder == was.holder
    and (every other: Slot { other == slot or card.at(other) == was.at(other) })
    and not was.at(slot).is_true_for(sister)
    and card.at(slot).mistaken() is none
    and card.at(slot).last_change_by(sister) is some(change)
    and change.mood == earlier.mood(sister)
    and change.when == :visit(earlier.visit())
    and (@has_turned(earlier, sister, :wistful) or @has_just_shared(earlier, at))
}

// A doubted sister gives up a false tile unless she's prickly, and turns prickly if she alone was
// right. Any other doubt changes no card or mood.
pub spec fn Kitchen.is_doubted(
  self,
  earlier: Kitchen,
  at: Size,
  slot: Slot,
  sister: Sister,
) -> Bool {
  detail = earlier.deck[at].card.at(slot)
  if not detail.is_true_for(sister) and earlier.mood(sister) != :prickly {
    @has_owned_up(earlier, at, slot, sister)
  } else if not detail.is_true_for(sister.twin()) {
    @deck == earlier.deck and @has_turned(earlier, sister, :prickly)
  } else {
    @deck == earlier.deck and @has_moods_of(earlier)
  }
}

// A fond sister has a false tile on this card.
pub spec fn Kitchen.can_be_coaxed(self, at: Size) -> Bool {
  any slot: Slot {
    any sister: Sister {
      @mood(sister) == :fond and not @deck[at].card.at(slot).is_true_for(sister)
    }
  }
}

// The card has gone to the other sister, who has changed exactly one tile, the one for her mood, on
// the record. Any tile of the giver's that has changed is now true. It isn't the worst day.
pub spec fn Kitchen.has_crossed(self, earlier: Kitchen, at: Size) -> Bool {
  (was, card) = (earlier.deck[at].card, @deck[at].card)
  (giver, receiver) = (was.holder, was.holder.twin())
  mood = earlier.mood(receiver)
  earlier.deck[at].subject is not :worst_day(_)
    and card.holder == receiver
    and (every slot: Slot {
      (card.at(slot).told_by(receiver) != was.at(slot).told_by(receiver)) == (slot == mood.slot)
    })
    and (every slot: Slot {
      card.at(slot).told_by(giver) == was.at(slot).told_by(giver)
        or card.at(slot).is_true_for(giver)
    })
    and card.at(mood.slot).last_change_by(receiver) is some(change)
    and change.mood == mood
    and change.when == :visit(earlier.visit())
}

pub spec fn Kitchen.is_hers_to_trade(self, at: Int, sister: Sister) -> Bool {
  0 <= at < @deck.size
    and @deck[at].card.holder == sister
    and @deck[at].subject is not :worst_day(_)
}

// The card is that tale, and it's settled. Crossing the table would bring it to the sister that it
// happened to, and she's in the mood of that day.
pub spec fn Kitchen.would_remind(self, at: Size, tale: Tale) -> Bool {
  receiver = @deck[at].card.holder.twin()
  @deck[at].subject == :tale(tale, receiver)
    and @deck[at].is_settled
    and @mood(receiver) == tale.mood
}

// The mementos are the earlier ones, and any that this card's crossing should turn up.
pub spec fn Kitchen.has_searched(self, earlier: Kitchen, at: Size) -> Bool {
  every tale: Tale {
    @has_found(tale) == (earlier.has_found(tale) or earlier.would_remind(at, tale))
  }
}

// The mementos are the earlier ones, and those of the cards that have crossed to remind a sister.
pub spec fn Kitchen.finds_fairly(self, earlier: Kitchen) -> Bool {
  every tale: Tale {
    @has_found(tale)
      == (earlier.has_found(tale) or any at, memory in earlier.deck {
        earlier.would_remind(at, tale) and @deck[at].card.holder != memory.card.holder
      })
  }
}

// Each sister who was named, or both if neither was, has owned up to each false tile of hers on
// that card, on the record. No other tile has changed, no card has moved, and no mood has turned.
pub spec fn Kitchen.is_shown(self, earlier: Kitchen, at: Size, named: [Sister]) -> Bool {
  @deck.size == earlier.deck.size
    and @has_cards_of(earlier, at)
    and @has_settled_of(earlier, none)
    and @has_moods_of(earlier)
    and @deck[at].card.holder == earlier.deck[at].card.holder
    and every slot: Slot { @is_tile_shown(earlier, at, slot, named) }
}

spec fn Kitchen.is_tile_shown(
  self,
  earlier: Kitchen,
  at: Size,
  slot: Slot,
  named: [Sister],
) -> Bool {
  (was, detail) = (earlier.deck[at].card.at(slot), @deck[at].card.at(slot))
  if was.mistaken() is some(sister) and (named.is_empty() or named.has(sister)) {
    detail.mistaken() is none
      and detail.last_change_by(sister) is some(change)
      and change.cause == :owned_up
      and change.mood == earlier.mood(sister)
      and change.when == :visit(earlier.visit())
  } else {
    detail == was
  }
}

// All eight mementos are found, the worst day and your card are settled, and each sister has every
// tile right.
pub spec fn Kitchen.deserves_ending(self) -> Bool {
  (every tale: Tale {
    any find in @shoebox { find.tale == tale }
  })
    and (any memory in @deck { memory.subject is :worst_day(_) and memory.is_settled })
    and (any memory in @deck { memory.subject is :yours(_) and memory.is_settled })
    and every at in 0..@deck.size { @is_told_truly(at) }
}
