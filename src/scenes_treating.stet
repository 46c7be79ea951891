// Tea, and the other small things that turn a mood.
part of sitting

// A treat is for the sisters that you name, or else for both.
fn Sitting.treat(edit self, treat: Treat, request: Request, edit scene: Script) {
  claim @kitchen.is_treated((old self).kitchen, treat, request.sisters)

  guests = Sister.all.filter(sister => request.sisters.is_empty() or request.sisters.has(sister))
  names = script.listed(guests.map(sister => "{sister.title}"))
  scene.aside(match treat {
    :tea => @vary([
      "You pour for {names}. The tea is the color of a good saddle.",
      "You pour for {names}. The pot never seems to get any lighter.",
      "You pour for {names}, milk first, as you have been told.",
    ])
    :biscuit => "You pass the tin to {names}. Under the sewing things there are biscuits."
    :kind_word => "You say it to {names}, and you mean it."
    :song => "You hum something old for {names}. It's nearly the tune."
  })

  for sister in guests {
    @kitchen.treat(sister, treat)
    scene.say(
      sister,
      if @is_grave() {
        @vary(grave_reactions(sister))
      } else {
        @vary(reactions(sister, treat, @kitchen.mood(sister)))
      },
    )
  }

  scene.aside(
    if guests.size == 2 and @kitchen.mood(:nell) == @kitchen.mood(:birdie) {
      "They are both {@kitchen.mood(:nell)}."
    } else {
      script.listed(guests.map(sister => "{sister.title} is {@kitchen.mood(sister)}")) + "."
    }
  )
}

// `mood` is the one that the treat has left her in.
fn reactions(sister: Sister, treat: Treat, mood: Mood) -> List<Text> {
  match (sister, treat, mood) {
    (:nell, :tea, :fond) => [
      "You warmed the cup. Nobody warms the cup.",
      "That is a correct cup of tea. I feel almost reasonable.",
      "Not a drop in the saucer. You'd have gone far in the post office.",
    ]
    (:nell, :tea, :giddy) => ["Another? I shall be up all night. I don't care!"]
    (:nell, :tea, _) => ["Down to the leaves. Mother used to read them, you know."]
    (:birdie, :tea, :fond) => [
      "Oh, that's gone right to my toes. You are a good creature.",
      "I'd marry you, if I weren't resting.",
      "Just how I like it: made by somebody else.",
    ]
    (:birdie, :tea, :giddy) => ["Four sugars! Don't stir it, I like the surprise."]
    (:birdie, :tea, _) => ["It's the last of a cup that makes me think of railway stations."]
    (:nell, :biscuit, _) => [
      "A pink wafer. On a weekday. Well, why not?",
      "I shall eat the top off first. I have always wanted to.",
    ]
    (:birdie, :biscuit, _) => [
      "I'm going to dunk it till it drops. Watch. Watch!",
      "That one's a button. No matter!",
    ]
    (:nell, :kind_word, _) => [
      "There's no call for that. You may say it again later.",
      "Well. I have something in my eye. It's been there since the war.",
      "Hm. You may have the chair without the wobble.",
    ]
    (:birdie, :kind_word, _) => [
      "Come here and be squashed.",
      "Say it in the good ear, I want to keep it.",
      "Nell, can we adopt at our age?",
    ]
    (:nell, :song, _) => ["They played that the night the pier burned. Go on. Don't stop."]
    (:birdie, :song, _) => ["Oh, that was our song. I forget whose and mine."]
  }
}

fn grave_reactions(sister: Sister) -> List<Text> {
  match sister {
    :nell => ["Thank you. Give me a moment.", "You're very patient.", "Yes. That helps."]
    :birdie => ["Bless you. My hands have gone cold.", "Don't go, will you?", "Thank you, my lamb."]
  }
}
