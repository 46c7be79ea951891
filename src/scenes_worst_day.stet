// Scenes about the card under the sugar bowl.
part of sitting

// The worst day is being talked about, and it's no time for jokes.
fn Sitting.is_grave(self) -> Bool { @focus is not none and @focus == @kitchen.worst_day_at() }

// You ask about it too soon.
fn Sitting.pry(self, edit scene: Script) {
  carrier = @kitchen.worst_day().carrier
  scene.aside("{carrier.title} puts her hand flat on top of the sugar bowl.")
  scene.say_either(
    carrier,
    "That one is mine, and it is not in play. I hardly know you.",
    "Oh, that's only a dull old one of mine. It keeps the bowl level.",
  )
  scene.say(
    carrier.twin(),
    "It's the only one we've never quarrelled over. Help us with a few of the others first.",
  )
  @suggest(edit scene)
}

// Each tale that's settled brings the worst day nearer the light.
fn Sitting.draw_nearer(edit self, edit scene: Script) {
  day = @kitchen.worst_day()
  settled = @kitchen.settled_count()
  if settled < kitchen.settled_before_worst_day {
    return scene.aside(day.text().clues[settled - 1])
  }

  if settled > kitchen.settled_before_worst_day { return }

  at = @kitchen.worst_day_at() else panic("it comes out as this tale is settled")
  @focus = at
  scene.say(
    day.carrier.twin(),
    "That's three we had wrong. I wonder, now. {day.carrier.title}, lift the sugar bowl.",
  )
  scene.aside("For a while nobody moves. Then {day.carrier.title} turns over the worst day.")
  scene.show(day.carrier.title, @kitchen.deck[at].card, day.carrier)
  tell(@kitchen.deck[at], day.carrier, edit scene)
  @suggest(edit scene)
}

fn tell_worst_day(day: WorstDay, memory: Memory, teller: Sister, edit scene: Script) {
  text = day.text()
  owner = day.carrier.twin()
  if memory.is_settled {
    scene.say(owner, tales.fill_tiles(text.afterward, memory.card.told_by(owner)))
    scene.say(day.carrier, "It happened to her. I was only minding it.")
  } else {
    prose = if teller == day.carrier { text.carried } else { text.overheard }
    scene.say(teller, tales.fill_tiles(prose, memory.card.told_by(teller)))
    scene.aside("For once, nobody says \"that happened to me\".")
  }
}

fn confession(day: WorstDay, slot: Slot) -> Text {
  day.text().confessions.get(slot) else panic("only a disguised tile can be wrong")
}

fn reveal_worst_day(day: WorstDay, was_settled: Bool, edit scene: Script) {
  scene.aside(day.text().what_happened)
  if was_settled {
    return scene.say(day.carrier, "It's been said now, dear. I'd carry it again, if you're asking.")
  }

  for (sister, words) in day.text().why { scene.say(sister, words) }
  scene.aside(
    "They put the card down in the middle of the table, face up, with a finger each on it."
  )
}

fn Sitting.hold_back(self, edit scene: Script) {
  carrier = @kitchen.worst_day().carrier
  scene.say(carrier.twin(), "But those are all my tiles. {carrier.title}, why are they all mine?")
  scene.aside("{carrier.title} opens her mouth, and shuts it. Her cup is empty.")
  scene.hint("Try \"{@softener(carrier)}\", and then ask her why.")
}

fn refuse_trade(memory: Memory, edit scene: Script) {
  if memory.is_settled {
    scene.say(memory.card.holder.twin(), "No, dear. That one stays where we can both reach it.")
  } else {
    scene.say(memory.card.holder, "No. Any of the others. She's not having this one.")
  }
}
