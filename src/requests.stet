// Works out what a line asks for. A line that could change something has to be understood to its
// last word, so that "pour gin" or "don't swap" can't be taken for something else.
import ./kitchen { Kitchen, Memory }
import ./mentions { Seeking }
import ./phrases { begins_with_phrase, contains_run, has_phrase, is_phrase }
import ./sisters { Sister, Slot }
import ./tales { Tale }
import ./words

part hearing_answers
part hearing_cards
part hearing_doubts
part hearing_marks
part hearing_mementos
part hearing_sisters
part hearing_stories
part hearing_trades
part verbs

// As in "the picnic", "the season" and "the snow". A card's name may be one of its tiles too.
pub type Naming = card | slot | tile

// What's being talked about.
pub data Topic {
  memory: Size,
  slot: Slot? = none,
  teller: Sister? = none,  // the sister whose tile the words match
  named_by: Naming = :card,
  receiver: Sister? = none,  // of the card, if you said who gets it
}

// `sisters` are the ones that you named, in order, leaving out one that a treat or a doubt isn't
// for. `topics` is empty if you named no card or tile.
pub data Request {
  verb: Verb,
  sisters: List<Sister> = [],
  topics: List<Topic> = [],
  number: Int? = none,
  memento_of: Tale? = none,
}

// No card is named twice.
pub spec fn are_distinct(topics: [Topic]) -> Bool {
  topics.size <= 1 or (topics.size == 2 and topics[0].memory != topics[1].memory)
}

const asking_how: List<Text> = ["how do", "how can", "what is", "what does"]

// `focus` is the card that was last talked about. Returns none for a line that they'd mishear.
pub fn understand(line: Str, kitchen: Kitchen, focus: Size?) -> Request? {
  claim if result is some(request) { are_distinct(request.topics) }

  said = with_twin_named(with_names_marked(words.spoken(line), kitchen))
  if begins_with_phrase(said, opening_farewells) { return Request { verb: :leave } }
  if is_phrase(said, demurrals) { return Request { verb: :never_mind } }
  if is_phrase(said, idioms) { return none }
  quoting = read_whole_tile(said, kitchen, focus)
  request =
    try (quoting else read_errand(said, kitchen, focus) else read_words(said, kitchen, focus))
  if request.verb is :come_back | :leave and only_mentions_going(words.spoken(line), kitchen) {
    return none
  }

  if request.verb.can_be_asked_about(said.map(word => words.root(word))) {
    if has_phrase(said, ["did"]) { return Request { verb: :ask_whether } }
    if has_phrase(said, asking_how) { return Request { verb: :ask_how } }
  }

  if request.verb.stumbles_on_but() and has_inner_but(said) and quoting is none { return none }
  if request.verb.is_treat() { return Request { ..request, sisters: guests(said) } }
  if request.verb is :show { return Request { ..request, sisters: shown_to(said) } }

  if request.verb is :doubt {
    return Request { ..request, sisters: doubted(said, request.sisters) }
  }

  request
}

// A "but" may leave something out, unless it comes first.
fn has_inner_but(said: [Text]) -> Bool { not said.is_empty() and said[1..].has("but") }

fn read_words(said: [Text], kitchen: Kitchen, focus: Size?) -> Request? {
  claim if result is some(request) { are_distinct(request.topics) }

  plain = with_mementos_marked(without_courtesies(said), kitchen)
  roots = plain.map(word => words.root(word))
  for verb in Verb.all {
    reading = match verb {
      :ask_for_story => read_story(said, roots, kitchen, focus)
      // One that they can't follow mustn't pass for asking about it.
      :show => if is_showing(roots) { return read_showing(roots) } else { none }
      :ask_about_memento => read_memento_question(roots)
      :doubt => read_doubt(plain, roots, kitchen, focus)
      :swap | :give => read_trade(verb, plain, roots, kitchen, focus)
      else => read_as(verb, roots, kitchen, focus)
    }

    if reading is not none { return reading }
  }

  ask_about_prose(roots, kitchen)
}

// The line would be read as starting a visit or as leaving, but doesn't ask to, as with "will you
// be here tomorrow?" and "leave it".
fn only_mentions_going(said: [Text], kitchen: Kitchen) -> Bool {
  roots = without_courtesies(said).map(word => words.root(word))
  if read_as(:come_back, roots, kitchen, none) is not none {
    return not has_phrase(said, returning) and not is_phrase(said, later_days)
  }

  has_phrase(said, ["leave it", "leave that", "leave her", "leave them"])
    and not has_farewell(roots)
    and read_as(:leave, roots, kitchen, none) is not none
}

const courtesies: List<Text> = [
  "why dont you", "why dont we", "why not", "my dear", "my dears", "my lamb", "my love",
  "this time",
]

// Drops turns of phrase whose words would mean something else if they were taken one by one.
fn without_courtesies(said: [Text]) -> List<Text> {
  var line = " {said.join(" ")} "
  for phrase in courtesies { line = line.replace(" {phrase} ", " ") }

  line.words().map(word => "{word}")
}

// As a last resort, you may be asking about something that came up in a telling.
fn ask_about_prose(roots: [Text], kitchen: Kitchen) -> Request? {
  if not roots.has("about") { return none }
  memory = try kitchen.deck.find_where(
    memory => memory.subject is :tale(tale, _)
      and asks_only_about(roots, words.roots("{tale.text().nell} {tale.text().birdie}"))
  )
  Request { verb: :ask, topics: [Topic { memory }] }
}

fn asks_only_about(roots: [Text], known: [Text]) -> Bool {
  asking = Verb.ask.grammar().phrases_in(roots)
  things = things_in(roots, asking + ["my"])
  not things.is_empty() and things.all(root => known.has(root))
}

fn read_as(verb: Verb, roots: [Text], kitchen: Kitchen, focus: Size?) -> Request? {
  claim if result is some(request) { are_distinct(request.topics) }

  // Once the worst day or your memory is on the table, those words name it like any other card.
  if verb is :pry and kitchen.worst_day_at() is not none { return none }
  if verb is :offer and kitchen.yours_at() is not none and not roots.has("share") { return none }
  if verb is :look and hands_a_card(roots) { return none }
  if verb is :come_back and has_farewell(roots) { return none }
  if verb is :check_on_yours {
    return if is_about_keepsake(roots, kitchen) { Request { verb } } else { none }
  }

  grammar = verb.grammar()
  said = grammar.phrases_in(roots)
  if said.is_empty() and verb is not :name_only { return none }
  if verb is :reminisce and roots.first() != said.first() { return none }

  var expected = said + grammar.extra_roots()
  if verb is :leave and has_farewell(roots) { expected += about_next_time(roots) }
  rest = things_in(roots, expected)
  if verb is :doubt | :coax | :why and rest.any(root => refusals.has(root)) { return none }
  sisters = roots.filter_map(root => Sister.from_name(root))

  topics = match grammar.takes {
    :anything => List<Topic>()
    :nothing => if rest.is_empty() { List<Topic>() } else { return none }
    :visit => return read_visit(roots, rest, sisters, kitchen.visit())
    :card => try find_topic(rest, :card, grammar.is_lenient, kitchen, focus)
    :tile => try find_topic(rest, :tile, grammar.is_lenient, kitchen, focus)
  }

  if verb is :name_only and topics.is_empty() { return none }
  Request { verb, sisters, topics }
}

// As "hand over that card" does, and "the cards in your hand" doesn't.
fn hands_a_card(roots: [Text]) -> Bool {
  roots.find("hand") is some(hand) and roots.find("card") is some(card) and hand < card
}

fn has_farewell(roots: [Text]) -> Bool { has_phrase(roots, farewells) }

// Returns the words with which the line may speak of another visit, if it does.
fn about_next_time(roots: [Text]) -> List<Text> {
  said = Verb.come_back.grammar().phrases_in(roots) + next_time.phrases_in(roots)
  if said.is_empty() { [] } else { said + next_time.extra_roots() }
}

// They know the words on your card while it's still behind the clock.
fn is_about_keepsake(roots: [Text], kitchen: Kitchen) -> Bool {
  keepsake = kitchen.waiting_keepsake() else return false
  tiles = Slot.all.flat_map(slot => words.roots(keepsake.truth.at(slot)))
  asks_only_about(roots, words.roots(keepsake.story) + tiles)
}

const ordinals: List<Text> = ["first", "second", "third", "fourth", "fifth"]
const cardinals: List<Text> = ["one", "two", "three", "four", "five"]

// `rest` has the words that aren't small talk, which "one", "two" and "this" are.
fn read_visit(roots: [Text], rest: [Text], sisters: [Sister], today: Int) -> Request? {
  counted = cardinals.find_where(word => has_phrase(roots, ["visit {word}"]))
  number: Int? = match rest.filter(root => not cardinals.has(root)) {
    [] if counted is some(at) => at + 1
    [] if not rest.is_empty() => return none
    [] => if contains_run(roots, words.roots("this visit")) { today } else { none }
    [word] => try (ordinals.find(word).map(at => at + 1) else word.to_int())
    else => return none
  }

  // "The second to last visit" isn't the second.
  if number is not none and has_phrase(roots, ["to last", "from last"]) { return none }
  Request { verb: :recall, sisters, number }
}

// Returns one topic, or an empty list if the words name nothing at all. Returns none if they name
// something that isn't there.
fn find_topic(
  roots: [Text],
  seeking: Seeking,
  is_lenient: Bool,
  kitchen: Kitchen,
  focus: Size?,
) -> List<Topic>? {
  named_slot = roots.filter_map(root => slot_named(root)).first()
  things = roots.filter(root => slot_named(root) is none)
  if things.is_empty() {
    if named_slot is some(slot) and focus is some(memory) {
      return [Topic { memory, slot, named_by: :slot }]
    }

    return []
  }

  // In "the season in the picnic", the tile is known, so the other words are the card's name.
  sought = if named_slot is none { seeking } else { :card }
  mention = try mentions.find_card(kitchen.deck, focus, things, sought)
  if not is_lenient and not mention.unmatched.is_empty() { return none }
  memory = kitchen.deck[mention.memory]
  slot = named_slot else mentions.find_slot(memory, things)
  teller = if slot is some(found) { mentions.find_teller(memory, found, things) } else { none }
  names = words.roots(memory.names())
  named_by: Naming = if named_slot is not none {
    :slot
  } else if things.all(root => names.has(root)) {
    :card
  } else {
    :tile
  }

  [Topic { memory: mention.memory, slot, teller, named_by }]
}

fn slot_named(root: Str) -> Slot? { Slot.from_name(root) }

fn is_small_talk(root: Str) -> Bool { small_talk.has(root) or Sister.from_name(root) is not none }

// Returns the word that they're likeliest to have tripped over: the longest that they don't know,
// or else the longest of all.
pub fn strangest_word(line: Str, kitchen: Kitchen) -> Text? {
  var known = Set.of(kitchen.deck.flat_map(memory => mentions.vocabulary(memory)))
  for verb in Verb.all {
    known.extend(verb.grammar().phrases.flat_map(phrase => words.roots(phrase)))
  }

  for find in kitchen.shoebox { known.add(find.tale.memento) }
  said = with_names_marked(words.spoken(line), kitchen)
  roots = words.roots(line)
  is_but_strange = has_inner_but(said)
    and Verb.all.any(
      verb => verb.stumbles_on_but() and not verb.grammar().phrases_in(roots).is_empty()
    )
  strangest = try said.max_by(word => {
    root = words.root(word)
    is_small = is_small_talk(root) and not (is_but_strange and word == "but")
    (not is_small, not known.has(unmarked(root)), unmarked(word).size)
  })

  unmarked(strangest)
}
