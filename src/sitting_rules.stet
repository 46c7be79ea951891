// The terms in which claims say what a line means, and what it does.
part of sitting

// While they're writing down your memory, a line that tells of something asks for nothing, and one
// that breaks off does so unless it leaves anyway.
spec fn Sitting.meaning(self, line: Str) -> requests.Verb? {
  verb = requests.understand(line, @kitchen, @focus)?.verb
  if not @is_listening() { return verb }
  asked = if requests.is_told(line) { none } else { verb }
  if asked is some(:leave) { asked } else { requests.breaking_off(line) else asked }
}

// What the line asks for, unless they're writing down your memory.
spec fn Sitting.request(self, line: Str) -> Request? {
  if @is_listening() { none } else { requests.understand(line, @kitchen, @focus) }
}

spec fn treat_for(verb: requests.Verb) -> Treat? {
  match verb {
    :pour => :tea
    :feed => :biscuit
    :praise => :kind_word
    :sing => :song
    else => none
  }
}

spec fn Sitting.is_only_asked(self, line: Str) -> Bool {
  match @meaning(line) {
    some(:help | :ask_how) => true
    some(:undo) => @is_listening() and requests.is_bare_undo(line)
    some(:ask_for_story | :ask_whether) => not @is_listening() or requests.is_put_to_them(line)
    else => false
  }
}

spec fn Sitting.only_looks(self, line: Str) -> Bool {
  not @is_listening()
    and @meaning(line) is some(
      :ask | :name_only | :look | :compare | :who_changed | :recall | :help | :hint | :pry
        | :introduce | :greet | :wait | :open_shoebox | :ask_about_memento
    )
}

// A trade or its taking back, a treat, a doubt, a coaxing, a showing or a new visit.
spec fn Sitting.is_move(self, line: Str) -> Bool {
  match @meaning(line) {
    some(:come_back) => true
    some(:swap | :give | :undo | :pour | :feed | :praise | :sing | :doubt | :coax | :why | :show) =>
      not @is_listening()
    else => false
  }
}

// The card that a request is about: the last that it names, or else the one being talked about.
spec fn Sitting.card_for(self, request: Request) -> Size? {
  if request.topics.last() is some(topic) { topic.memory } else { @focus }
}

// `kitchen` is what doubting a tile of that card leaves. The sister who is doubted is the one whose
// words you quote. If you only say "the season", it's the one that you name, or else the holder.
spec fn Sitting.doubt_leaves(self, kitchen: Kitchen, at: Size, request: Request) -> Bool {
  if at >= @kitchen.deck.size { return false }
  match request.topics.first() {
    some(Topic { slot: some(slot), teller: some(sister), .. }) =>
      kitchen.is_doubted(@kitchen, at, slot, sister)
    some(Topic { slot: some(slot), named_by: :slot, .. }) =>
      kitchen.is_doubted(@kitchen, at, slot, @kitchen.deck[at].card.holder)
    else => kitchen == @kitchen
  }
}

// `kitchen` is what coaxing them about that card leaves. One fond sister gives up one false tile,
// if the tellings are side by side and there is one. Otherwise no tile changes.
spec fn Sitting.coaxing_leaves(self, kitchen: Kitchen, at: Size) -> Bool {
  if at >= @kitchen.deck.size { return false }
  if @side_by_side == at and @kitchen.can_be_coaxed(at) {
    any slot: Slot {
      any sister: Sister {
        @kitchen.mood(sister) == :fond and kitchen.has_owned_up(@kitchen, at, slot, sister)
      }
    }
  } else {
    kitchen.has_cards_of(@kitchen, none)
      and (kitchen.has_moods_of(@kitchen) or kitchen.has_just_shared(@kitchen, at))
  }
}

// A card that's settled in `kitchen`, and wasn't before, had its two tellings side by side, and
// both are true. If it's the worst day, its carrier was fond.
spec fn Sitting.settles_fairly(self, kitchen: Kitchen) -> Bool {
  every at, memory in kitchen.deck {
    if memory.is_settled and not (at < @kitchen.deck.size and @kitchen.deck[at].is_settled) {
      at < @kitchen.deck.size
        and @side_by_side == at
        and kitchen.is_told_truly(at)
        and @kitchen.is_willing(at)
    }
  }
}

// Nothing stands in the way of hearing what happened.
spec fn Sitting.is_ready(self, at: Size) -> Bool {
  @side_by_side == at
    and at < @kitchen.deck.size
    and @kitchen.is_told_truly(at)
    and @kitchen.is_willing(at)
}

spec fn Sitting.names_worst_day(self, topics: [Topic]) -> Bool {
  any topic in topics {
    topic.memory < @kitchen.deck.size and @kitchen.deck[topic.memory].subject is :worst_day(_)
  }
}

// The topics ask for that card to change hands.
spec fn Sitting.is_sent(self, at: Size, topics: [Topic]) -> Bool {
  any topic in topics {
    topic.memory == at and topic.receiver != @kitchen.deck[at].card.holder
  }
}

// `kitchen` is what a trade of these cards leaves. Each has crossed the table once, unless it was
// to go to the sister who had it. No other card has changed, and no mood. With the worst day among
// them, nothing has.
spec fn Sitting.trade_leaves(self, kitchen: Kitchen, topics: [Topic]) -> Bool {
  if @names_worst_day(topics) { return kitchen == @kitchen }
  kitchen.deck.size == @kitchen.deck.size
    and kitchen.has_moods_of(@kitchen)
    and every at, memory in @kitchen.deck {
      if @is_sent(at, topics) {
        kitchen.has_crossed(@kitchen, at)
      } else {
        kitchen.deck[at] == memory
      }
    }
}

// `kitchen` is what a bare swap leaves. Each sister who has a card to trade has sent one, which is
// the one being talked about if that's hers. No other card has changed, and no mood.
spec fn Sitting.swap_leaves(self, kitchen: Kitchen) -> Bool {
  any nells: Size? {
    any birdies: Size? {
      @may_stake(:nell, nells)
        and @may_stake(:birdie, birdies)
        and kitchen.deck.size == @kitchen.deck.size
        and kitchen.has_moods_of(@kitchen)
        and every at, memory in @kitchen.deck {
          if nells == at or birdies == at {
            kitchen.has_crossed(@kitchen, at)
          } else {
            kitchen.deck[at] == memory
          }
        }
    }
  }
}

spec fn Sitting.may_stake(self, sister: Sister, stake: Size?) -> Bool {
  if @focus is some(at) and @kitchen.is_hers_to_trade(at, sister) { return stake == at }
  if stake is some(at) { return @kitchen.is_hers_to_trade(at, sister) }
  every at in 0..@kitchen.deck.size { not @kitchen.is_hers_to_trade(at, sister) }
}

// `kitchen` is what showing a memento leaves. It had been found, and only its own card is put
// right.
spec fn Sitting.showing_leaves(self, kitchen: Kitchen, request: Request) -> Bool {
  request.memento_of is some(tale)
    and @kitchen.has_found(tale)
    and @kitchen.tale_at(tale) is some(at)
    and @kitchen.deck[at].subject is :tale(own, _)
    and own == tale
    and kitchen.is_shown(@kitchen, at, request.sisters)
}

// They've kept, as it was in `earlier`, each card that has changed hands since. No other card has
// changed.
spec fn Sitting.recalls_trade(self, earlier: Kitchen) -> Bool {
  @kitchen.deck.size == earlier.deck.size
    and (every at, _ in @last_trade { at < earlier.deck.size })
    and every at, memory in earlier.deck {
      if @last_trade.get(at) is some(card) {
        card == memory.card and @kitchen.deck[at].card.holder != card.holder
      } else {
        @kitchen.deck[at].card == memory.card
      }
    }
}

// `kitchen` is what taking back the last trade leaves. Its cards are held and told as they were,
// and no other card has changed. No mood has turned, and no memento is found or lost.
spec fn Sitting.undoing_leaves(self, kitchen: Kitchen) -> Bool {
  kitchen.deck.size == @kitchen.deck.size
    and kitchen.has_moods_of(@kitchen)
    and kitchen.shoebox == @kitchen.shoebox
    and every at, memory in @kitchen.deck {
      if @last_trade.get(at) is some(card) {
        kitchen.deck[at].card.reads_as(card)
      } else {
        kitchen.deck[at].card == memory.card
      }
    }
}
