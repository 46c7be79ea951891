// Coming and going.
part of sitting

pub fn Sitting.welcome(edit self) -> Script {
  claim @kitchen == old @kitchen  // Nothing is saved after this scene.

  var scene = Script {}
  if @kitchen.visit() == 1 { @first_welcome(edit scene) } else { @welcome_back(edit scene) }
  scene
}

fn Sitting.first_welcome(self, edit scene: Script) {
  scene.heading("That Happened to Me")
  scene.aside(
    "A kitchen, a brown teapot, and two sisters of ninety with the same face. Between "
      + "them is a deck of cards gone soft as cloth."
  )
  scene.say(:nell, "You'll be the visitor. I'm Nell. I am the elder by eleven minutes.")
  scene.say(:birdie, "Or I am. We were muddled in the bath. I'm Birdie, as far as anyone knows.")
  scene.say(
    :nell,
    "These are our memories. A place, a season, an object and a companion. There "
      + "was only the one childhood between us, so we take turns.",
  )
  @look(edit scene)
  scene.hint("Try \"ask about the bicycle\". Type \"help\" for more, and \"goodbye\" to leave.")
}

const weather: List<Text> = [
  "Rain on the skylight. Your chair has been given a cushion.",
  "The door opens before you knock. They have been watching the gate.",
  "Sun on the oilcloth, and a smell of toast that somebody has scraped.",
  "A wind off the sea. They are wearing each other's cardigans.",
  "Fog in the garden. Three cups are already out.",
]

fn Sitting.welcome_back(edit self, edit scene: Script) {
  visit = @kitchen.visit()
  scene.heading("That Happened to Me: visit {visit}")
  scene.aside(weather[(visit - 2) % weather.size])
  scene.say(:nell, "There you are. Last time, {@kitchen.diary[visit - 2].highlight()}.")
  scene.say(:birdie, @vary([
    "We've thought of little else.",
    "We sat up ever so late, going over it.",
    "We left your cup out, so it wouldn't be over.",
  ]))
  if @kitchen.new_tale() is some(tale) {
    scene.say(:birdie, "And look what was down the back of the dresser: {tale.text().title}!")
  }

  if @kitchen.is_homecoming() { return @bring_back(edit scene) }
  if @kitchen.waiting_keepsake() is some(keepsake) { show_keepsake(keepsake, visit, edit scene) }
  @look(edit scene)
  @suggest(edit scene)
}

fn Sitting.come_back(edit self, edit scene: Script) {
  claim @kitchen.visit() == (old self).kitchen.visit() + 1
  claim @kitchen.has_cards_of((old self).kitchen, none)
  claim @kitchen.has_settled_of((old self).kitchen, none)

  @leave(edit scene)
  @kitchen.begin_visit()
  self = Sitting.new(@kitchen)
  @welcome_back(edit scene)
}

// With no number, it's the visit before this one, or this one if it's the first.
fn Sitting.recall(self, number: Int?, edit scene: Script) {
  today = @kitchen.visit()
  visit = number else max(today - 1, 1)
  if not 1 <= visit <= today {
    scene.say(:nell, "You've been {today.with_noun("time", "times")}, dear, counting today.")
    return scene.say(:birdie, "But I'm sure that one will be lovely too.")
  }

  scene.aside("Nell turns the coal merchant's calendar to visit {visit}.")
  scene.say(:nell, @kitchen.diary[visit - 1].account())
  scene.say(:birdie, "She only writes it down to prove me wrong. I remember every minute.")
}

fn Sitting.greet(self, edit scene: Script) {
  scene.say(:birdie, @vary(["Hello, my lamb.", "Hello again! Isn't it nice, saying hello?"]))
  scene.say(:nell, "We've done that. But hello.")
}

fn Sitting.leave(edit self, edit scene: Script) {
  @has_ended = true
  if not @has_asked and @kitchen.keepsake is none {
    scene.say(:birdie, "Bring us a memory of yours next time, won't you? We've worn ours thin.")
  }

  scene.say(:nell, @vary([
    "Mind the step. We shall leave the cards just as they are.",
    "Off you go, then, while it's light. We shall be here. We're known for it.",
    "You've been no trouble. I don't say that to everyone.",
  ]))
  scene.say(:birdie, @vary([
    "Come back soon. She's ever so dull when you've gone.",
    "Take a biscuit for the road. Take two, they're twins.",
    "I'll wave from the window. I'm the one on the left.",
    "Wrap up, my lamb. We'll talk about you the minute you're gone.",
  ]))
}

// You leave without a word, as when the input ends.
pub fn Sitting.slip_out(edit self) -> Script {
  claim @kitchen == old @kitchen  // Nothing is saved after this scene.

  var scene = Script {}
  scene.aside("You get up and find your coat.")
  @leave(edit scene)
  scene
}
