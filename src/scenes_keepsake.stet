// Scenes in which your memory works its way into the deck.
part of sitting

// Says how far it has got, on a visit before the one on which it comes back.
fn show_keepsake(keepsake: Keepsake, visit: Int, edit scene: Script) {
  Row { place, season, object, companion } = keepsake.truth
  match visit - keepsake.told_on {
    0 => scene.say(:nell, "Yours is behind the clock, dear, with the ink drying. Quite separate.")
    1 => {
      scene.aside("Your card is still behind the clock, but there's a thumbprint on it, in jam.")
      scene.say(:birdie, "I dreamt about {as_yours(object)} last night. I hope you don't mind.")
    }
    else => {
      scene.aside(
        "Your card has moved to the edge of the table. Its corners have gone soft, and "
          + "the deck has been squared with a gap in it."
      )
      scene.say(
        :nell,
        "Remind me. That business with {as_yours(companion)}, in {season}. Did "
          + "you tell us that, or did we tell you?",
      )
      scene.say(:birdie, "I do seem to know {as_yours(place)} awfully well.")
    }
  }
}

fn Sitting.bring_back(edit self, edit scene: Script) {
  at = @kitchen.yours_at() else panic("it came back as this visit began")
  @focus = at
  memory = @kitchen.deck[at]
  teller = memory.card.holder
  scene.aside(
    "There's nothing behind the clock. {teller.title} cuts the deck, and a card as soft "
      + "as all the others comes across the table to you."
  )
  scene.say(teller, "Now, here's one you won't have heard.")
  scene.show(teller.title, memory.card, teller)
  tell(memory, teller, edit scene)
  scene.hint("It looks familiar. You might try \"compare mine\".")
}

fn tell_yours(story: Str, memory: Memory, teller: Sister, edit scene: Script) {
  Row { place, season, object, companion } = memory.card.told_by(teller)
  twin = teller.twin()
  scene.say_either(
    teller,
    "{story} That was {place}, in {season}. I recall {object} distinctly, and {companion}. I was "
      + "there. I would swear to it in court.",
    "{story} Oh, {place}, in {season}! And {object}, and {companion}! I was there, I swear it on "
      + "all three husbands.",
  )
  scene.say_either(
    twin,
    "For once she's right. I was there too, and I'll swear to it. I held the coats.",
    "And I was there too, I swear I was! We both were. Isn't it nice to agree?",
  )
}

fn reveal_yours(story: Str, truth: Row, edit scene: Script) {
  scene.aside(
    "It was you. You told it at this table: \"{story}\" There was "
      + "{as_yours(truth.place)}, and {truth.season}, and {as_yours(truth.object)}, and "
      + "{as_yours(truth.companion)}. Between them, they have kept every tile."
  )
  scene.say(
    :nell,
    "Well, of course it happened to you. Nobody is disputing that. But we were there.",
  )
  scene.say(
    :birdie,
    "We've been there every night since you told us. You won't ever have been in "
      + "it on your own, now.",
  )
  scene.aside("Nell squares the deck with your card inside it. It doesn't stick out at all.")
}
