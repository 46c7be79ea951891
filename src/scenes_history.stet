// The sisters say who changed a tile, and in what mood.
part of sitting

fn Sitting.who_changed(self, request: Request, edit scene: Script) {
  memory = @kitchen.deck[@card_in_focus(edit scene) else return]
  if request.topics.first() is some(topic)
      and topic.named_by is not :card
      and topic.slot is some(slot) {
    return recount(memory, slot, edit scene)
  }

  for slot in Slot.all {
    if not memory.card.at(slot).changes.is_empty() { recount(memory, slot, edit scene) }
  }
}

// Each sister owns to each of her changes, oldest first.
fn recount(memory: Memory, slot: Slot, edit scene: Script) {
  spec changes = memory.card.at(slot).changes
  spec first = (old scene).lines.size + 1
  claim scene.lines.size == first + max(changes.size, 1)
  claim every at, change in changes { is_admitted(change, scene.lines[first + at]) }

  detail = memory.card.at(slot)
  scene.aside("They tilt the {slot} in {memory.title()} to the light.")
  if detail.changes.is_empty() {
    return scene.say(:nell, "Nobody has touched that. It has always been {detail.truth}.")
  }

  var tiles = [detail.truth, detail.truth]
  for change in detail.changes {
    from = replace(edit tiles[Int(change.by)], change.to)
    scene.say(change.by, admission(change, from))
  }
}

// The sister who made the change speaks, and says what mood she was in.
spec fn is_admitted(change: Change, line: script.Line) -> Bool {
  line is :speech(sister, words) and sister == change.by and words.ends_with("I was {change.mood}.")
}

fn admission(change: Change, from: Str) -> Text {
  claim result.ends_with("I was {change.mood}.")

  when = match change.when {
    :year(year) => "In {year}"
    :visit(visit) => "On your visit {visit}"
  }

  deed = match change.cause {
    :retold => "I changed {from} to {change.to}"
    :caught => "I gave up {from} to catch {change.to}, because she was dropping it"
    :owned_up => "I gave up {from} and put {change.to} back"
    :undone => "I gave up {from} and went back to {change.to}, because you took the trade back"
  }

  "{when}, {deed}. I was {change.mood}."
}
