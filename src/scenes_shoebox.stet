// Scenes about the things that they kept.
part of sitting

fn give_clue(tale: Tale, owner: Sister, edit scene: Script) {
  scene.say(owner.twin(), "She kept something from {tale.text().title}. {tale.memento_text().clue}")
}

fn fetch_memento(tale: Tale, owner: Sister, edit scene: Script) {
  text = tale.memento_text()
  scene.aside(
    "{owner.title} stops, with the card in her hand. She goes to {text.hiding_place}, and comes "
      + "back with the {tale.memento}."
  )
  scene.say(owner, text.find.0)
  scene.say(owner.twin(), text.find.1)
}
