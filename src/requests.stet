// Works out what a line asks for. A line that could change something has to be understood to its
// last word, so that "pour gin" or "don't swap" can't be taken for something else.
import ./kitchen { Kitchen, Memory }
import ./mentions { Seeking }
import ./phrases { begins_with_phrase, contains_run, has_phrase, is_phrase }
import ./sisters { Sister, Slot }
import ./tales { Tale }
import ./words

part hearing_answers
part hearing_cards
part hearing_doubts
part hearing_intents
part hearing_marks
part hearing_mementos
part hearing_sisters
part hearing_stories
part hearing_strange_words
part hearing_topics
part hearing_trades
part hearing_visits
part verbs

// As in "the picnic", "the season" and "the snow". A card's name may be one of its tiles too.
pub type Naming = card | slot | tile

// What's being talked about.
pub data Topic {
  memory: Size,
  slot: Slot? = none,
  teller: Sister? = none,  // whose tile it is, if the line shows that
  named_by: Naming = :card,
  receiver: Sister? = none,  // of the card, if you said who gets it
}

// `sisters` are the ones that you named, in order, leaving out one that a treat or a showing isn't
// for. `topics` is empty if you named no card or tile.
pub data Request {
  verb: Verb,
  sisters: List<Sister> = [],
  topics: List<Topic> = [],
  number: Int? = none,
  memento_of: Tale? = none,
}

// A line's words, in the forms that the verbs' readers need.
data Wording {
  said: List<Text>,   // all of them
  plain: List<Text>,  // without the courtesies, and with the mementos marked
  roots: List<Text>,  // the root of each of those
}

fn Wording.new(said: [Text], kitchen: Kitchen) -> Wording {
  plain = with_mementos_marked(without_courtesies(said), kitchen)
  Wording { said, plain, roots: plain.map(word => words.root(word)) }
}

// No card is named twice.
pub spec fn are_distinct(topics: [Topic]) -> Bool {
  topics.size <= 1 or (topics.size == 2 and topics[0].memory != topics[1].memory)
}

// `focus` is the card that was last talked about. Returns none for a line that they'd mishear.
pub fn understand(line: Str, kitchen: Kitchen, focus: Size?) -> Request? {
  claim if result is some(request) { are_distinct(request.topics) }

  // 1. The words. "Will" and "your sister" may be names, and every later step has to see that.
  spoken = words.spoken(line)
  said = with_twin_named(with_names_marked(spoken, kitchen))

  // 2. Set phrases, which would mean something else if they were read word by word.
  if begins_with_phrase(said, opening_farewells) { return Request { verb: :leave } }
  if is_phrase(said, demurrals) { return Request { verb: :never_mind } }
  if is_phrase(said, idioms) { return none }

  // 3. What the line speaks of. A quoted tile comes first, since its words could pass for any verb,
  // and then an errand, since "ask Nell to swap" would pass for asking.
  wording = Wording(said, kitchen)
  quoting = read_quoted_doubt(said, kitchen, focus)
  reading = quoting else read_errand(said, kitchen, focus) else read_words(wording, kitchen, focus)
  request = reading else return ask_about_prose(wording.roots, kitchen)

  // 4. Whether it asks for that, since a line can speak of a move without wanting it made.
  match intent(request.verb, spoken, said, is_quoting: quoting is not none) {
    :wants_it => {}
    :asks_whether => return Request { verb: :ask_whether }
    :asks_how => return Request { verb: :ask_how }
    :unclear => return none
  }

  // 5. Who it's for. That takes the whole line, as an errand is read without its "ask Nell to".
  Request { ..request, sisters: sisters_for(request.verb, said) }
}

// Tries each verb in turn, and returns the first reading that fits.
fn read_words(wording: Wording, kitchen: Kitchen, focus: Size?) -> Request? {
  claim if result is some(request) { are_distinct(request.topics) }

  for verb in Verb.all {
    // A showing that they can't follow mustn't pass for asking about the memento.
    if verb is :show and is_showing(wording.roots) { return read_showing(wording.roots) }
    if read_as(verb, wording, kitchen, focus) is some(request) { return request }
  }

  none
}

// Each verb that takes more than its grammar has an arm here.
fn read_as(verb: Verb, wording: Wording, kitchen: Kitchen, focus: Size?) -> Request? {
  claim if result is some(request) { are_distinct(request.topics) }

  roots = wording.roots
  match verb {
    :come_back => request_if(speaks_of_coming_back(roots), verb)
    :leave => request_if(speaks_of_leaving(roots), verb)
    :recall => read_recalling(roots, kitchen.visit())
    :ask_for_story => read_story(wording.said, roots, kitchen, focus)
    :reminisce => request_if(starts_reminiscing(roots), verb)
    :look => request_if(asks_to_look(roots), verb)
    :doubt => read_doubt(wording.plain, roots, kitchen, focus)
    :ask_about_memento => read_memento_question(roots)
    :swap | :give => read_trade(verb, wording.plain, roots, kitchen, focus)
    :name_only => read_name(roots, kitchen, focus)
    :check_on_yours => request_if(is_about_keepsake(roots, kitchen), verb)

    // Once your memory or the worst day is on the table, those words name it like any other card.
    :offer if kitchen.yours_at() is not none and not roots.has("share") => none
    :pry if kitchen.worst_day_at() is not none => none

    // `read_words` has dealt with a showing, and `intent` tells a question about a move.
    :show | :ask_how | :ask_whether => none
    else => read_by_grammar(verb, roots, kitchen, focus)
  }
}

fn request_if(fits: Bool, verb: Verb) -> Request? {
  if fits { Request { verb } } else { none }
}

// The line has to have one of the verb's phrases, and its other words have to be what the verb
// takes.
fn read_by_grammar(verb: Verb, roots: [Text], kitchen: Kitchen, focus: Size?) -> Request? {
  claim if result is some(request) { are_distinct(request.topics) }

  grammar = verb.grammar()
  rest = try grammar.rest_of(roots)
  if grammar.can_be_refused and rest.any(root => refusals.has(root)) { return none }
  topics = match grammar.takes {
    :anything => List<Topic>()
    :nothing => if rest.is_empty() { List<Topic>() } else { return none }
    :card => try find_topic(rest, :card, grammar.is_lenient, kitchen, focus)
    :tile => try find_topic(rest, :tile, grammar.is_lenient, kitchen, focus)
  }

  Request { verb, topics }
}

// "The cards in your hand" asks to look, but "hand over that card" doesn't.
fn asks_to_look(roots: [Text]) -> Bool {
  hands_a_card =
    roots.find("hand") is some(hand) and roots.find("card") is some(card) and hand < card
  not hands_a_card and Verb.look.grammar().rest_of(roots) is some([])
}

const courtesies: List<Text> = [
  "why dont you", "why dont we", "why not", "my dear", "my dears", "my lamb", "my love",
  "this time",
]

// Drops turns of phrase whose words would mean something else if they were taken one by one.
fn without_courtesies(said: [Text]) -> List<Text> {
  var line = " {said.join(" ")} "
  for phrase in courtesies { line = line.replace(" {phrase} ", " ") }

  line.words().map(word => "{word}")
}
