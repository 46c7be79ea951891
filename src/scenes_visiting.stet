// Coming and going.
part of sitting

pub fn Sitting.welcome(self) -> Script {
  var scene = Script {}
  scene.heading("That Happened to Me")
  scene.aside(
    "A kitchen, a brown teapot, and two sisters of ninety with the same face. Between "
      + "them is a deck of cards gone soft as cloth."
  )
  scene.say(:nell, "You'll be the visitor. I'm Nell. I am the elder by eleven minutes.")
  scene.say(:birdie, "Or I am. We were muddled in the bath. I'm Birdie, as far as anyone knows.")
  scene.say(
    :nell,
    "These are our memories. A place, a season, an object and a companion. There "
      + "was only the one childhood between us, so we take turns.",
  )
  @look(edit scene)
  scene.hint("Try \"ask about the bicycle\". Type \"help\" for more, and \"goodbye\" to leave.")
  scene
}

fn Sitting.greet(self, edit scene: Script) {
  scene.say(:birdie, @vary(["Hello, my lamb.", "Hello again! Isn't it nice, saying hello?"]))
  scene.say(:nell, "We've done that. But hello.")
}

fn Sitting.leave(edit self, edit scene: Script) {
  @has_ended = true
  scene.say(:nell, @vary([
    "Mind the step. We shall leave the cards just as they are.",
    "Off you go, then, while it's light. We shall be here. We're known for it.",
    "You've been no trouble. I don't say that to everyone.",
  ]))
  scene.say(:birdie, @vary([
    "Come back soon. She's ever so dull when you've gone.",
    "Take a biscuit for the road. Take two, they're twins.",
    "I'll wave from the window. I'm the one on the left.",
    "Wrap up, my lamb. We'll talk about you the minute you're gone.",
  ]))
}

// You leave without a word, as when the input ends.
pub fn Sitting.slip_out(edit self) -> Script {
  var scene = Script {}
  scene.aside("You get up and find your coat.")
  @leave(edit scene)
  scene
}
