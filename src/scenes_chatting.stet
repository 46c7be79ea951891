// Small talk, which changes nothing.
part of sitting

fn introduce(request: Request, edit scene: Script) {
  if request.sisters != [:birdie] {
    scene.say(
      :nell,
      "Forty years behind the counter at Saltby post office, and never a penny out. "
        + "I didn't marry. I had read about it.",
    )
  }

  if request.sisters != [:nell] {
    scene.say(
      :birdie,
      "I was a conjuror's assistant, and then I was three men's wife, and then I "
        + "came home for a fortnight in 1988. I keep meaning to unpack.",
    )
  }
}

// Nell's line, and Birdie's answer.
const murmurs: List<(Text, Text)> = [
  ("That clock is four minutes fast.", "It's eager, that's all."),
  ("You're wearing my teeth.", "I thought the toast was going well."),
  ("The pear tree wants pruning.", "Father planted that the day I was born. And you, I suppose."),
  ("One of us has the dentist on Thursday.", "You go. I went last time, and it was your tooth."),
  ("It's restful, a visitor who can sit.", "Hush, you'll frighten it off."),
]

fn Sitting.keep_company(self, edit scene: Script) {
  (nell, birdie) = murmurs[@turns % murmurs.size]
  scene.aside("You sit a while. The stove ticks.")
  scene.say(:nell, nell)
  scene.say(:birdie, birdie)
}
