// Scenes about the things that they kept.
part of sitting

// You hear of it as the first tale is settled.
fn Sitting.mention_shoebox(self, edit scene: Script) {
  if @kitchen.deck.count(memory => memory.is_settled and memory.subject is :tale(_, _)) == 1 {
    scene.hint("There is a shoebox under the table. You might try \"open the shoebox\".")
  }
}

fn Sitting.open_shoebox(self, edit scene: Script) {
  finds = @kitchen.shoebox
  contents = if finds.is_empty() {
    "It's empty."
  } else {
    "It holds {finds.size} of the {Tale.all.size} things that they kept."
  }

  scene.aside("You lift the lid of the shoebox. {contents}")
  for find in finds {
    scene.entry(
      find.tale.name,
      "The {find.tale.memento}. {find.by.title} found it on visit {find.visit}.",
    )
  }

  for at in 0..@kitchen.deck.size {
    if @kitchen.missing_memento(at) is some((tale, owner)) { give_clue(tale, owner, edit scene) }
  }

  if finds.size < Tale.all.size {
    scene.hint(
      "Hand a settled tale to the sister that it happened to, while she feels as she did that day."
    )
  }
}

fn give_clue(tale: Tale, owner: Sister, edit scene: Script) {
  scene.say(owner.twin(), "She kept something from {tale.text().title}. {tale.memento_text().clue}")
}

fn fetch_memento(tale: Tale, owner: Sister, edit scene: Script) {
  text = tale.memento_text()
  scene.aside(
    "{owner.title} stops, with the card in her hand. She goes to {text.hiding_place}, and comes "
      + "back with the {tale.memento}."
  )
  scene.say(owner, text.find.0)
  scene.say(owner.twin(), text.find.1)
}

fn Sitting.tell_of_memento(self, request: Request, edit scene: Script) {
  find = @kitchen.shoebox.first_where(each => request.memento_of == each.tale)
    else panic("they only know a memento's name once it's found")
  (words, answer) = find.tale.memento_text().telling
  scene.aside("{find.by.title} takes the {find.tale.memento} out of the shoebox.")
  scene.say(find.by, words)
  scene.say(find.by.twin(), answer)
}
