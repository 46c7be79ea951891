// What you might say next. Following these alone leads to everything that there is to find.
part of sitting

fn Sitting.suggest(self, edit scene: Script) { scene.hint("You might try \"{@suggestion()}\".") }

pub fn Sitting.suggestion(self) -> Text {
  if @unsettled_card() is some(at) { return @digging_step(at) }
  if @kitchen.keepsake is none { return "share a memory" }
  for at, memory in @kitchen.deck {
    if @kitchen.missing_memento(at) is some((tale, owner)) {
      return @finding_step(memory, owner, tale.mood)
    }
  }

  if @kitchen.has_more_to_come() { return "come back tomorrow" }
  @ending_step() else "suggest a swap"
}

// Returns the next thing to say, when only false tiles stand in the way of the ending.
fn Sitting.ending_step(self) -> Text? {
  if @kitchen.has_had_ending { return none }
  at = try @kitchen.deck.find_where(memory => not memory.card.is_true())
  if @kitchen.deck[at].subject is :tale(tale, _) {
    "show them the {tale.memento}"
  } else {
    @digging_step(at)
  }
}

// Returns the next thing to say, to have a card cross to its owner while she's in that mood.
fn Sitting.finding_step(self, memory: Memory, owner: Sister, mood: Mood) -> Text {
  crossing = "give {memory.title()} to {memory.card.holder.twin().title}"
  if memory.card.holder == owner or @kitchen.mood(owner) == mood { return crossing }
  match mood {
    :giddy => "give {owner.title} a biscuit"
    :wistful => "hum a song to {owner.title}"
    :fond => @softener(owner)
    :prickly => {
      // She has to be doubted where she alone is right. A trip there and back makes such a tile.
      slot = Slot.all.first_where(each => memory.card.at(each).mistaken() == owner.twin())
        else return crossing
      "doubt {owner.title}'s {slot} in {memory.title()}"
    }
  }
}

// Returns the next thing to say, to get to the bottom of a card.
fn Sitting.digging_step(self, at: Size) -> Text {
  memory = @kitchen.deck[at]
  if @side_by_side != at or @focus != at {
    return if memory.subject is :yours(_) { "compare mine" } else { "compare {memory.title()}" }
  }

  @coaxing_step(at)
}

// Returns the next thing to say, once a card's tellings are side by side.
fn Sitting.coaxing_step(self, at: Size) -> Text {
  memory = @kitchen.deck[at]
  mistaken = memory.card.mistaken()
  sister = mistaken.first() else {
    if @kitchen.is_held_back(at) { return @softener(memory.card.holder) }
    return if memory.subject is :worst_day(_) { "ask why" } else { "what really happened?" }
  }

  if mistaken.any(each => @kitchen.mood(each) is :fond) { "coax them" } else { @softener(sister) }
}

fn Sitting.unsettled_card(self) -> Size? {
  if @focus is some(at) and not @kitchen.deck[at].is_settled { return at }
  if @kitchen.worst_day_at() is some(at) and not @kitchen.deck[at].is_settled { return at }
  @kitchen.deck.find_where(memory => not memory.is_settled)
}
