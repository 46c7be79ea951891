// Tea, and the other small things that turn a mood.
part of sitting

// A treat is for the sisters that you name, or else for both.
fn Sitting.treat(edit self, treat: Treat, request: Request, edit scene: Script) {
  guests = Sister.all.filter(sister => request.sisters.is_empty() or request.sisters.has(sister))
  names = script.listed(guests.map(sister => "{sister.title}"))
  scene.aside(match treat {
    :tea => @vary([
      "You pour for {names}. The tea is the color of a good saddle.",
      "You pour for {names}. The pot never seems to get any lighter.",
      "You pour for {names}, milk first, as you have been told.",
    ])
    :biscuit => "You pass the tin to {names}. Under the sewing things there are biscuits."
    :kind_word => "You say it to {names}, and you mean it."
    :song => "You hum something old for {names}. It's nearly the tune."
  })

  for sister in guests {
    @kitchen.treat(sister, treat)
    scene.say(sister, reaction(sister, treat, @kitchen.mood(sister)))
  }

  scene.aside(
    script.listed(guests.map(sister => "{sister.title} is {@kitchen.mood(sister)}")) + "."
  )
}

// `mood` is the one that the treat has left her in.
table reaction(sister: Sister, treat: Treat, mood: Mood) -> Str {
  :nell   | :tea       | :fond  => "You warmed the cup. Nobody warms the cup."
  :nell   | :tea       | :giddy => "Another? I shall be up all night. I don't care!"
  :nell   | :tea       | _      => "Down to the leaves. Mother used to read them, you know."
  :birdie | :tea       | :fond  => "Oh, that's gone right to my toes. You are a good creature."
  :birdie | :tea       | :giddy => "Four sugars! Don't stir it, I like the surprise."
  :birdie | :tea       | _      => "It's the last of a cup that makes me think of railway stations."
  :nell   | :biscuit   | _      => "A pink wafer. On a weekday. Well, why not?"
  :birdie | :biscuit   | _      => "I'm going to dunk it till it drops. Watch. Watch!"
  :nell   | :kind_word | _      => "There's no call for that. You may say it again later."
  :birdie | :kind_word | _      => "Come here and be squashed."
  :nell   | :song      | _      => "They played that the night the pier burned. Go on. Don't stop."
  :birdie | :song      | _      => "Oh, that was our song. I forget whose and mine."
}
