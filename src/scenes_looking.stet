// Scenes in which you only look and listen.
part of sitting

fn help(edit scene: Script) {
  scene.aside("Say it in your own words, but simply. For instance:")
  scene.entry("Listen", "ask about the bicycle / ask Birdie about it / look at the table")
  scene.entry("Dig", "compare the sledge / doubt the snow / coax out what happened")
  scene.entry("Trade", "suggest a swap / give the picnic to Birdie / take that back")
  scene.entry("Fuss", "pour tea / give Nell a biscuit / hum a song / thank Birdie")
  scene.entry("Recall", "who changed the snow / what did we do last time / remember visit 1")
  scene.entry("Tell", "share a memory / I remember my first day at school")
  scene.entry("Find", "open the shoebox")
  scene.entry("Stuck", "hint")
  scene.entry("Go", "goodbye / come back tomorrow")
}

table posture(sister: Sister, mood: Mood) -> Str {
  :nell   | :prickly => "squaring the deck harder than it needs"
  :nell   | :wistful => "looking at the pear tree"
  :nell   | :fond    => "picking a thread off your sleeve"
  :nell   | :giddy   => "with one slipper going under the table"
  :birdie | :prickly => "with all her bangles folded"
  :birdie | :wistful => "turning her three wedding rings"
  :birdie | :fond    => "patting whatever part of you is nearest"
  :birdie | :giddy   => "wearing the tea cosy"
}

fn Sitting.look(self, edit scene: Script) {
  for sister in Sister.all {
    mood = @kitchen.mood(sister)
    hand = @kitchen.deck.filter(memory => memory.card.holder == sister and memory.can_be_traded())
    holding = if hand.is_empty() { "Her hands are empty" } else { "She holds {@titles(hand)}" }
    scene.aside("{sister.title} is {mood}, {posture(sister, mood)}. {holding}.")
    for memory in hand { scene.show(memory.label(), memory.card, sister) }
  }

  if @kitchen.worst_day_at() is some(at) {
    memory = @kitchen.deck[at]
    scene.aside(
      if memory.is_settled {
        "The worst day lies face up between them."
      } else {
        "{memory.card.holder.title} keeps one hand on the worst day."
      }
    )
    scene.show(memory.label(), memory.card, memory.card.holder)
  } else {
    scene.aside("One more card lies face down, under the sugar bowl.")
  }

  settled = @kitchen.deck.filter(memory => memory.is_settled)
  if not settled.is_empty() {
    scene.aside("You know what happened with {@titles(settled)}.")
  }
}

fn Sitting.ask(self, request: Request, edit scene: Script) {
  memory = @kitchen.deck[@card_in_focus(edit scene) else return]
  tile = request.topics.first_where(topic => topic.named_by is :tile)
  teller = request.sisters.first() else tile?.teller else memory.card.holder
  if teller == memory.card.holder {
    scene.aside("{teller.title} lays down {memory.title()}.")
  } else {
    scene.aside(
      "{teller.twin().title} has the card, but {teller.title} has her own way of telling it."
    )
  }

  scene.show(teller.title, memory.card, teller)
  tell(memory, teller, edit scene)
  if not memory.is_settled { @suggest(edit scene) }
}

// One sister tells the memory as hers, and the other has something to say about that.
fn tell(memory: Memory, teller: Sister, edit scene: Script) {
  row = memory.card.told_by(teller)
  match memory.subject {
    :yours(story) => tell_yours(story, memory, teller, edit scene)
    :worst_day(day) => tell_worst_day(day, memory, teller, edit scene)
    :tale(tale, owner) => {
      scene.say(teller, tale.telling(teller, row))
      scene.say(
        teller.twin(),
        if not memory.is_settled {
          "That happened to me. {tale.text().objection}"
        } else if teller == owner {
          "It was hers. We settled that. I only have it on long loan."
        } else {
          "We settled that it was mine. But she does tell it nicely."
        },
      )
    }
  }
}
