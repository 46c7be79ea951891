// What you might say next. Following these alone leads to everything that there is to find.
part of sitting

fn Sitting.suggest(self, edit scene: Script) { scene.hint("You might try \"{@suggestion()}\".") }

pub fn Sitting.suggestion(self) -> Text {
  at = @unsettled_card() else {
    if @kitchen.keepsake is none { return "share a memory" }
    return if @kitchen.has_more_to_come() { "come back tomorrow" } else { "suggest a swap" }
  }

  memory = @kitchen.deck[at]
  if @side_by_side != at or @focus != at {
    return if memory.subject is :yours(_) { "compare mine" } else { "compare {memory.title()}" }
  }

  @coaxing_step(at)
}

// Returns the next thing to say, once a card's tellings are side by side.
fn Sitting.coaxing_step(self, at: Size) -> Text {
  memory = @kitchen.deck[at]
  mistaken = memory.card.mistaken()
  sister = mistaken.first() else {
    if @kitchen.is_held_back(at) { return @softener(memory.card.holder) }
    return if memory.subject is :worst_day(_) { "ask why" } else { "what really happened?" }
  }

  if mistaken.any(each => @kitchen.mood(each) is :fond) { "coax them" } else { @softener(sister) }
}

fn Sitting.unsettled_card(self) -> Size? {
  if @focus is some(at) and not @kitchen.deck[at].is_settled { return at }
  if @kitchen.worst_day_at() is some(at) and not @kitchen.deck[at].is_settled { return at }
  @kitchen.deck.find_where(memory => not memory.is_settled)
}
