// Scenes in which you get at what really happened.
part of sitting

fn Sitting.compare(edit self, edit scene: Script) {
  at = @card_in_focus(edit scene) else return
  @side_by_side = at
  memory = @kitchen.deck[at]
  scene.aside("You lay the two tellings of {memory.title()} side by side.")
  show_both(memory.card, edit scene)

  disputes = memory.card.disputes()
  if not @is_grave() { squabble(memory.card, edit scene) }

  if disputes.is_empty() {
    scene.aside("They match, tile for tile.")
    scene.hint("Ask what really happened.")
  } else if @kitchen.settled_count() > 0 {
    scene.hint("Doubt a tile, or try \"{@coaxing_step(at)}\".")
  } else {
    scene.hint(
      "Wherever they differ, one of them is right. Doubt the tile that rings false, or "
        + "pour tea and coax them."
    )
  }
}

fn squabble(card: Card, edit scene: Script) {
  for slot in card.disputes() {
    scene.say(:nell, "{script.capitalized(card.at(slot).told_by(:nell))}.")
    scene.say(:birdie, "{script.capitalized(card.at(slot).told_by(:birdie))}!")
  }
}

fn show_both(card: Card, edit scene: Script) {
  scene.show("Nell", card, :nell)
  scene.show("Birdie", card, :birdie, card.disputes().map(slot => (slot, "^ differs")))
}

fn Sitting.doubt(edit self, request: Request, edit scene: Script) {
  claim (old self).settles_fairly(@kitchen)
  claim if old @focus is some(at) {
    (old self).doubt_leaves(@kitchen, at, request)
  } else {
    @kitchen == old @kitchen
  }

  at = @card_in_focus(edit scene) else return
  card = copy @kitchen.deck[at].card
  some(Topic { slot: some(slot), teller, named_by, .. }) = request.topics.first() else {
    scene.say(card.holder, "What, all of it? Pick a tile, dear.")
    return scene.show(card.holder.title, card, card.holder)
  }

  if teller is none and named_by is not :slot {
    return scene.say(:nell, "Nobody is saying that any more. Do keep up, dear.")
  }

  sister = teller else card.holder
  tile = card.at(slot).told_by(sister)
  scene.aside("You put a finger on {tile}, in {@kitchen.deck[at].title()}, and raise an eyebrow.")
  match @kitchen.doubt(at, slot, sister) {
    :agreed => {
      scene.say(sister, "{script.capitalized(tile)}? We're agreed on that, for a wonder.")
      scene.say(sister.twin(), "Doubt something else, dear. There's plenty.")
    }
    :offended => {
      scene.say_either(
        sister,
        "It was {tile}. I have never been so certain of anything, and I am often certain.",
        "Oh, that's nice! The one time I'm telling the truth! It was {tile}.",
      )
      scene.aside("She's right, and now she is prickly. {sister.twin().title} studies the ceiling.")
    }
    :dug_in => {
      scene.say_either(
        sister,
        "I'm not in the mood to be wrong.",
        "I shan't discuss it. Not with a dry throat.",
      )
      scene.hint("{sister.title} is too prickly to budge. Try \"{@softener(sister)}\".")
    }
    :owned_up => @own_up(at, slot, sister, tile, edit scene)
  }
}

// Coaxing needs both tellings on the table, so the first try only lays them there.
fn Sitting.coax(edit self, edit scene: Script) {
  claim (old self).settles_fairly(@kitchen)
  claim if old @focus is some(at) and (old self).is_ready(at) { @kitchen.deck[at].is_settled }
  claim if old @focus is some(at) {
    (old self).coaxing_leaves(@kitchen, at)
  } else {
    @kitchen == old @kitchen
  }

  at = @card_in_focus(edit scene) else return
  if @side_by_side != at { return @compare(edit scene) }
  card = copy @kitchen.deck[at].card
  if card.disputes().is_empty() { return @settle(at, edit scene) }

  if @kitchen.coax(at) is some((slot, sister)) {
    scene.aside("You wait, and say nothing, kindly. {sister.title}'s finger strays to the {slot}.")
    @own_up(at, slot, sister, card.at(slot).told_by(sister), edit scene)
  } else {
    sister = card.mistaken().first() else panic("a dispute has a mistaken sister")
    scene.aside("{sister.title} nearly says something, and moves the milk jug instead.")
    scene.hint("She'd tell you if she were feeling fond. Try \"{@softener(sister)}\".")
  }
}

// Returns something to say that would leave her fond.
fn Sitting.softener(self, sister: Sister) -> Text {
  if sisters.mood_after(:tea, @kitchen.mood(sister)) is :fond {
    "pour {sister.title} some tea"
  } else {
    "thank {sister.title}"
  }
}

fn Sitting.own_up(edit self, at: Size, slot: Slot, sister: Sister, was: Str, edit scene: Script) {
  claim (old self).settles_fairly(@kitchen)
  claim @kitchen.has_cards_of((old self).kitchen, none)
  claim @kitchen.has_moods_of((old self).kitchen)
    or @kitchen.has_just_shared((old self).kitchen, at)

  memory = copy @kitchen.deck[at]
  scene.say(
    sister,
    if memory.subject is :worst_day(day) {
      confession(day, slot)
    } else {
      @retraction(sister, was, memory.card.at(slot).truth)
    },
  )
  scene.aside("She takes the true tile from her sister's row, and it leaves her wistful.")
  show_both(memory.card, edit scene)
  if not memory.card.disputes().is_empty() { return }
  if @side_by_side == at { return @settle(at, edit scene) }
  if not @is_ending_due() { @suggest(edit scene) }
}

fn Sitting.retraction(self, sister: Sister, was: Str, truth: Str) -> Text {
  match sister {
    :nell => @vary([
      "Very well. It wasn't {was}. It was {truth}. She has it right, and I'd like that not repeated.",
      "I find I must withdraw {was}. It was {truth}.",
      "On reflection, {truth}. I can't think how {was} got past me.",
    ])
    :birdie => @vary([
      "Oh, all right, it was {truth}. But {was} went so well with everything.",
      "I did so want it to be {was}. It was {truth}, wasn't it, Nell?",
      "Caught! It was {truth}. I only borrowed {was} for the afternoon, and it stayed.",
    ])
  }
}

fn Sitting.settle(edit self, at: Size, edit scene: Script) {
  proved require @side_by_side == at and at < @kitchen.deck.size and @kitchen.is_told_truly(at)
  claim (old self).settles_fairly(@kitchen)
  claim if (old self).is_ready(at) { @kitchen.deck[at].is_settled }
  claim @kitchen.has_cards_of((old self).kitchen, none)
  claim @kitchen.has_moods_of((old self).kitchen)
    or @kitchen.has_just_shared((old self).kitchen, at)

  if @kitchen.is_held_back(at) { return @hold_back(edit scene) }
  memory = copy @kitchen.deck[at]
  @kitchen.settle(at)  // allow(slow-guard): the loop is over four tiles
  scene.heading("What happened")
  match memory.subject {
    :tale(tale, owner) => {
      scene.aside(tale.what_happened(memory.card.truth(), owner))
      scene.say(owner.twin(), tale.text().last_word)
    }
    :yours(story) => reveal_yours(story, memory.card.truth(), edit scene)
    :worst_day(day) => return reveal_worst_day(day, memory.is_settled, edit scene)
  }

  if memory.is_settled { return }
  @draw_nearer(edit scene)
  if memory.subject is :tale(_, _) { @mention_shoebox(edit scene) }
}
