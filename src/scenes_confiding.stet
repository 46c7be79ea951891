// Scenes in which they ask for a memory of yours, and you tell it.
part of sitting

const turns_before_asking = 3
const invitation = "But it's all been us. Haven't you got one, dear? Any little memory would do."

// They ask once in each visit, at a quiet moment, until you've told them one.
fn Sitting.ask_for_yours(edit self, edit scene: Script) {
  if @has_asked or @kitchen.keepsake is not none or @turns < turns_before_asking { return }
  if @is_grave() { return }
  @has_asked = true
  @has_just_asked = true
  scene.aside("Nell takes a blank card from her cardigan, and licks a pencil.")
  scene.say(:birdie, invitation)
  scene.hint("Whenever you like, say \"share a memory\", or begin a line with \"I remember\".")
}

fn agree(edit scene: Script) {
  scene.say(:birdie, "There, Nell. Our visitor agrees with me.")
}

fn decline(edit scene: Script) {
  scene.say(:nell, "Just as you like, dear. Nobody is hurried here.")
}

fn Sitting.offer(edit self, edit scene: Script) {
  if @kitchen.waiting_keepsake() is some(keepsake) {
    scene.say(:birdie, "We have one of yours already, and we're taking great care of it.")
    return show_keepsake(keepsake, @kitchen.visit(), edit scene)
  }

  if @kitchen.keepsake is not none {
    return scene.say(:nell, "There's no need, dear. We were there for all of yours.")
  }

  @has_asked = true
  @draft = []
  @ask_next([], edit scene)
}

// You begin with the story itself, as in "I remember falling off a jetty".
fn Sitting.reminisce(edit self, line: Str, edit scene: Script) {
  if @kitchen.keepsake is not none { return @offer(edit scene) }
  @has_asked = true
  @take_down([], line, edit scene)
  explain_answers(edit scene)
}

// They're writing your card, and `answers` are those that you've given so far.
fn Sitting.listen(edit self, reply: Reply, answers: [Text], line: Str) -> Script {
  claim @kitchen.has_settled_of((old self).kitchen, none)
  claim (old self).kitchen.deserves_ending() or not @kitchen.deserves_ending()
  claim if reply is not :answer { @kitchen.keepsake == (old self).kitchen.keepsake }
  claim if reply is :question_again { identical(self, old self) }
  claim if reply is :stop { @kitchen == old @kitchen and not @is_listening() }
  claim if reply is :leave { @kitchen == old @kitchen and @has_ended }

  var scene = Script {}
  match reply {
    :answer => @take_down(answers, line, edit scene)
    :question_again => @ask_again(answers, edit scene)
    :stop => {
      @draft = none
      scene.say(:birdie, "Another time, my lamb. It'll keep. They all do.")
    }
    :leave => @leave(edit scene)
    :come_back => @come_back(edit scene)
  }

  scene
}

// The first answer is the story, and the other four are its tiles.
fn Sitting.take_down(edit self, earlier: [Text], line: Str, edit scene: Script) {
  var answers = copy earlier
  answers.push(match earlier.size {
    0 => as_sentence(line)
    4 => as_companion(line)
    else => as_tile(line)
  })

  [story, place, season, object, companion] = answers else {
    @draft = answers
    return @ask_next(answers, edit scene)
  }

  truth = Row { place, season, object, companion }
  @draft = none
  @kitchen.confide(story, truth)
  scene.show("Yours", Card.new(truth, :nell), :nell)
  scene.say(:birdie, "Oh, that's a good one. I wish it had happened to me.")
  scene.say(:nell, "Well, it didn't. We shall keep it behind the clock, quite separate.")
}

fn Sitting.ask_next(self, answers: [Text], edit scene: Script) {
  match answers.size {
    0 => scene.say(:birdie, "Oh, good. What happened? Just a line, the way you'd tell it.")
    1 => scene.say(:nell, "Slowly, I'm writing. Where was this?")
    2 => scene.say(:birdie, "{script.capitalized(answers[1])}! And what season was it?")
    3 => scene.say(:nell, "Now an object. There's always some one thing that you can still see.")
    else => scene.say(:birdie, "And who was with you?")
  }

  if answers.size == 0 { explain_answers(edit scene) }
}

fn Sitting.ask_again(self, answers: [Text], edit scene: Script) {
  @ask_next(answers, edit scene)
  if not answers.is_empty() { explain_answers(edit scene) }
}

fn explain_answers(edit scene: Script) {
  scene.hint("Answer each question in your own words, or say \"never mind\".")
}

fn as_sentence(line: Str) -> Text {
  text = script.capitalized(unicode.words(line).join(" "))
  if [".", "!", "?", "…", "\""].any(end => text.ends_with(end)) { text } else { "{text}." }
}

// Drops the words that only make an answer a sentence, so that "It was in the garden." is a tile
// that reads "the garden".
fn as_tile(line: Str) -> Text {
  all = unicode.words(unicode.trim_where(line, c => c.is_space() or c is '.' | '!'))
  var from = 0
  while from + 1 < all.size and is_lead_in(all[from].lower_ascii()) { from += 1 }
  var kept = all[from..].map(word => "{word}")
  if kept.size > 1 and kept[0] is "The" | "A" | "An" | "My" | "Our" {
    kept[0] = kept[0].lower_ascii()
  }

  kept.join(" ")
}

fn as_companion(line: Str) -> Text {
  is_alone = words.spoken(line).join(" ") is "on my own" | "i was on my own"
  if is_alone { "no one" } else { as_tile(line) }
}

fn is_lead_in(word: Str) -> Bool {
  word is "it" | "i" | "we" | "was" | "were" | "at" | "in" | "on" | "with" | "during"
}

expect as_tile("  It was in The   garden. ") == "the garden"
expect as_tile("Sam") == "Sam" and as_tile("it") == "it"
expect as_sentence("we fell in") == "We fell in."
