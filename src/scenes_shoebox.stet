// Scenes about the things that they kept.
part of sitting

// You hear of it as the first tale is settled.
fn Sitting.mention_shoebox(self, edit scene: Script) {
  if @kitchen.deck.count(memory => memory.is_settled and memory.subject is :tale(_, _)) == 1 {
    scene.hint("There is a shoebox under the table. You might try \"open the shoebox\".")
  }
}

fn Sitting.open_shoebox(self, edit scene: Script) {
  finds = @kitchen.shoebox
  contents = if finds.is_empty() {
    "It's empty."
  } else {
    "It holds {finds.size} of the {Tale.all.size} things that they kept."
  }

  scene.aside("You lift the lid of the shoebox. {contents}")
  for find in finds {
    scene.entry(
      find.tale.name,
      "The {find.tale.memento}. {find.by.title} found it on visit {find.visit}.",
    )
  }

  for at in 0..@kitchen.deck.size {
    if @kitchen.missing_memento(at) is some((tale, owner)) { give_clue(tale, owner, edit scene) }
  }

  if finds.size < Tale.all.size {
    scene.hint(
      "Hand a settled tale to the sister that it happened to, while she feels as she did that day."
    )
  }
}

fn give_clue(tale: Tale, owner: Sister, edit scene: Script) {
  scene.say(owner.twin(), "She kept something from {tale.text().title}. {tale.memento_text().clue}")
}

fn fetch_memento(tale: Tale, owner: Sister, edit scene: Script) {
  text = tale.memento_text()
  scene.aside(
    "{owner.title} stops, with the card in her hand. She goes to {text.hiding_place}, and comes "
      + "back with the {tale.memento}."
  )
  scene.say(owner, text.find.0)
  scene.say(owner.twin(), text.find.1)
  scene.hint("You might try \"show them the {tale.memento}\".")
}

fn Sitting.tell_of_memento(self, request: Request, edit scene: Script) {
  find = @kitchen.shoebox.first_where(each => request.memento_of == each.tale)
    else panic("they only know a memento's name once it's found")
  (words, answer) = find.tale.memento_text().telling
  scene.aside("{find.by.title} takes the {find.tale.memento} out of the shoebox.")
  scene.say(find.by, words)
  scene.say(find.by.twin(), answer)
}

fn Sitting.show_memento(edit self, request: Request, edit scene: Script) {
  claim (old self).showing_leaves(@kitchen, request)

  tale = request.memento_of else panic("a showing names a memento")
  at = @kitchen.tale_at(tale) else panic("its card crossed the table")
  before = copy @kitchen.deck[at].card
  @kitchen.show_memento(at, request.sisters)
  @focus = at

  memory = @kitchen.deck[at]
  scene.aside("You put the {tale.memento} on the table, beside {memory.title()}.")
  give_way_to_memento(tale, before, memory.card, edit scene)
  show_both(memory.card, edit scene)
}

// A sister owns up to each tile of hers that the memento has put right.
fn give_way_to_memento(tale: Tale, before: Card, after: Card, edit scene: Script) {
  if after == before { return scene.aside("Nothing is taken back.") }
  for slot in Slot.all {
    was = before.at(slot)
    if was.mistaken() is some(sister) and after.at(slot).is_true_for(sister) {
      scene.say(
        sister,
        "I can't argue with the {tale.memento}. Not {was.told_by(sister)}, but {was.truth}.",
      )
    }
  }
}

fn Sitting.is_ending_due(self) -> Bool { @kitchen.is_complete() and not @kitchen.has_had_ending }

fn Sitting.close_shoebox(edit self, edit scene: Script) {
  proved require @kitchen.deserves_ending() and not @kitchen.has_had_ending
  claim @kitchen.has_had_ending and @kitchen.deserves_ending()

  @kitchen.close_shoebox()
  yours = @kitchen.deck[@kitchen.yours_at() else panic("your card is settled")]
  tell_ending(@kitchen.worst_day(), as_yours(yours.card.truth().object), edit scene)
}

fn tell_ending(day: WorstDay, object: Str, edit scene: Script) {
  scene.heading("That happened to us")
  scene.aside(
    "Nell goes along the cards with one finger, looking for something to correct. She goes along "
      + "them again. Then Birdie lifts the shoebox onto the table, and they pack the eight things "
      + "into it, turn and turn about."
  )
  (deed, talk) = day.text().ending
  scene.aside(deed)
  for (sister, words) in talk { scene.say(sister, words) }
  scene.say(:birdie, "There's a corner left. It wants {object}, and we've only got the word.")
  scene.say(:nell, "We have managed on less.")
  scene.aside(
    "She licks her pencil, and draws {object} on a luggage label, from memory. It's just as it "
      + "was. It goes in between the bell and the sock, and they close the shoebox, with your "
      + "finger on the knot."
  )
  scene.say(:birdie, "What a life it's been. Whose was it, in the end?")
  scene.say(:nell, "Ours. All three of us. Is there any more in that pot?")
  scene.hint("That's the end of the story. Stay as long as you like, and come again.")
}
