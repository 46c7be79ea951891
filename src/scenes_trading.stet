// Scenes in which cards cross the table.
part of sitting

// Cards that you name simply change hands. Otherwise each sister puts one in.
fn Sitting.swap(edit self, request: Request, edit scene: Script) {
  proved require requests.are_distinct(request.topics)
  claim if not request.topics.is_empty() { (old self).trade_leaves(@kitchen, request.topics) }
  claim if request.topics.is_empty() { (old self).swap_leaves(@kitchen) }
  claim @kitchen.has_settled_of((old self).kitchen, none)
  claim @kitchen.finds_fairly((old self).kitchen)
  claim if (old @last_trade).is_empty() { @recalls_trade((old self).kitchen) }
  claim @side_by_side is none or @side_by_side == old @side_by_side

  if not request.topics.is_empty() { return @give(request, edit scene) }

  (nells, birdies) = (@stake(:nell), @stake(:birdie))
  if nells is some(to_birdie) and birdies is some(to_nell) {
    scene.say(:birdie, "Ooh, yes. I'll have {@kitchen.deck[to_birdie].title()}.")
    scene.say(:nell, "Then I want {@kitchen.deck[to_nell].title()}. And not bent.")
  } else {
    scene.say(:nell, "It's hardly a swap when one of us has the lot. Call it charity.")
  }

  if nells is some(at) { @hand_over(at, edit scene) }
  if birdies is some(at) { @hand_over(at, edit scene) }
}

// Returns the card that a sister would trade: the one being talked about, if it's hers.
fn Sitting.stake(self, sister: Sister) -> Size? {
  claim @may_stake(sister, result)

  hand = @kitchen.hand(sister)
  if @focus is some(at) and hand.has(at) { return at }
  if hand.is_empty() { none } else { hand[@turns % hand.size] }
}

fn Sitting.give(edit self, request: Request, edit scene: Script) {
  proved require requests.are_distinct(request.topics)
  claim (old self).trade_leaves(@kitchen, request.topics)
  claim @kitchen.has_settled_of((old self).kitchen, none)
  claim @kitchen.finds_fairly((old self).kitchen)
  claim if (old @last_trade).is_empty() { @recalls_trade((old self).kitchen) }
  claim @side_by_side is none or @side_by_side == old @side_by_side

  if request.topics.is_empty() { return @ask_which(edit scene) }
  if request.topics.first_where(topic => not @kitchen.deck[topic.memory].can_be_traded())
      is some(kept) {
    @focus = kept.memory
    return refuse_trade(@kitchen.deck[kept.memory], edit scene)
  }

  for topic in request.topics {
    memory = @kitchen.deck[topic.memory]
    if topic.receiver == memory.card.holder {
      scene.say_either(
        memory.card.holder,
        "I have {memory.title()} already. I have always had it.",
        "But I've got {memory.title()}, my lamb. Look, it's still warm.",
      )
    } else {
      @hand_over(topic.memory, edit scene)
    }
  }
}

fn Sitting.hand_over(edit self, at: Size, edit scene: Script) {
  require at < @kitchen.deck.size and @kitchen.deck[at].can_be_traded()
  claim @kitchen.has_crossed((old self).kitchen, at)
  claim @kitchen.has_searched((old self).kitchen, at)
  claim @last_trade.get(at) == (old self).kitchen.deck[at].card
  claim every other: Size {
    other == at or @last_trade.get(other) == (old @last_trade).get(other)
  }

  claim @kitchen.deck.size == (old self).kitchen.deck.size
  claim every other, memory in (old self).kitchen.deck {
    other == at or @kitchen.deck[other] == memory
  }

  claim @kitchen.has_moods_of((old self).kitchen) and @kitchen.visit() == (old self).kitchen.visit()
  claim @side_by_side is none or @side_by_side == old @side_by_side

  before = copy @kitchen.deck[at].card
  missing = @kitchen.missing_memento(at)
  was_caught = @kitchen.hand_over(at)
  @focus = at
  @side_by_side = none
  @last_trade[at] = before

  memory = @kitchen.deck[at]
  receiver = memory.card.holder
  mood = @kitchen.mood(receiver)
  from = before.at(mood.slot).told_by(receiver)
  to = memory.card.at(mood.slot).told_by(receiver)
  scene.aside(
    "{receiver.twin().title} slides {memory.title()} across. {receiver.title} is {mood}, "
      + "and as she turns it over, the {mood.slot} she remembers changes color."
  )
  scene.show("before", before, receiver)
  scene.show(receiver.title, memory.card, receiver, [(mood.slot, "^ {mood}")])
  scene.say(receiver, second_thoughts(receiver, mood, from, to))
  tell(memory, receiver, edit scene)
  if was_caught {
    scene.aside(
      "Nobody else was holding {from}. {receiver.twin().title} catches it as it falls, "
        + "and lays it quietly in her own row."
    )
  }

  if missing is some((tale, owner)) and owner == receiver {
    if @kitchen.has_found(tale) {
      fetch_memento(tale, owner, edit scene)
    } else {
      give_clue(tale, owner, edit scene)
    }
  }
}

fn Sitting.undo(edit self, edit scene: Script) {
  claim (old self).undoing_leaves(@kitchen) and @last_trade.is_empty()
  claim @kitchen.has_settled_of((old self).kitchen, none)
  claim if (old @last_trade).is_empty() { identical(self, old self) }

  if @last_trade.is_empty() {
    return scene.say(:nell, "There's no trade to take back, dear.")
  }

  trade = replace(edit @last_trade, Map())
  for at, before in trade {
    invariant every each, memory in (old self).kitchen.deck {
      if trade.get(each) is some(card) and not _rest.has(each) {
        @kitchen.deck[each].card.reads_as(card)
      } else {
        @kitchen.deck[each].card == memory.card
      }
    }

    @kitchen.hand_back(at, before)
    @focus = at
    memory = @kitchen.deck[at]
    holder = memory.card.holder
    scene.aside("{holder.twin().title} slides {memory.title()} back to {holder.title}.")
    show_both(memory.card, edit scene)
  }

  scene.say(:nell, "We shall say no more about it.")
}

table second_thoughts(sister: Sister, mood: Mood, from: Str, to: Str) -> Text {
  :nell   | :giddy   | _ | _ => "I don't see why it should be {from}. I shall have {to}. So there!"
  :nell   | :wistful | _ | _ => "Not {from}. The light was going. It must have been {to}."
  :nell   | :fond    | _ | _ => "I said {from}, but we deserved better. It was {to}."
  :nell   | :prickly | _ | _ => "It was not {from}. It was {to}, sticking a nose in as usual."
  :birdie | :giddy   | _ | _ => "Why ever did I say {from}? It was {to}, darling!"
  :birdie | :wistful | _ | _ => "No, not {from}. It was {to}. Everything lovely was."
  :birdie | :fond    | _ | _ => "It's a shame to say {from} when it could be {to}."
  :birdie | :prickly | _ | _ => "Well, {from} can keep out of it. It was {to}, and I know who I blame."
}
