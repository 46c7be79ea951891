// One sitting at the kitchen table: it hears a line, and answers with a scene.
import unicode
import ./cards { Card, Row }
import ./details { Change }
import ./kitchen { Keepsake, Kitchen, Memory }
import ./mishearing
import ./requests { Reply, Request, Topic }
import ./script { Script, as_yours }
import ./sisters { Mood, Sister, Slot, Treat }
import ./tales { Tale }
import ./words
import ./worst_days { WorstDay }

part scenes_chatting
part scenes_coaxing
part scenes_confiding
part scenes_history
part scenes_keepsake
part scenes_looking
part scenes_shoebox
part scenes_trading
part scenes_treating
part scenes_visiting
part scenes_worst_day
part sitting_rules
part suggestions

pub type Sitting {
  pub readonly kitchen: Kitchen,
  pub readonly has_ended: Bool = false,
  focus: Size? = none,                  // the card that was last talked about
  side_by_side: Size? = none,           // the card whose two tellings are laid out
  turns: Size = 0,                      // lines understood so far, which vary what the sisters say
  has_asked: Bool = false,              // for a memory of yours, on this visit
  has_just_asked: Bool = false,         // in answer to the last line that they understood
  draft: List<Text>? = none,            // your answers so far, while they're writing your card
  last_trade: Map<Size, Card> = Map(),  // its cards as they were, in the order that they crossed
}
  // Whatever you say, the kitchen only ever moves on from what it was.
  claim every method { @kitchen.continues((old self).kitchen) }

pub fn Sitting.new(take kitchen: Kitchen) -> Sitting { Sitting { kitchen } }

pub fn Sitting.hear(edit self, line: Str) -> Script {
  // A line that they can't follow gets a mishearing, and alters nothing.
  claim if not (old self).can_follow(line) {
    identical(self, old self) and result == (old self).mishear(line)
  }

  // Asking for help, for a story or about a move changes no card or mood, and no memory of yours.
  // It spends no visit, and doesn't end the run.
  claim if (old self).is_only_asked(line) {
    @kitchen == old @kitchen and @draft == old @draft and @has_ended == old @has_ended
  }

  // While they're writing, that holds even if they can't follow all that you asked.
  claim if (old self).is_listening() and requests.is_asking(line) {
    @kitchen.keepsake == (old self).kitchen.keepsake and (@draft is none or @draft == old @draft)
  }

  // While they're writing, a line with "never mind" in it ends that, and nothing is kept.
  claim if (old self).is_listening() and requests.has_never_mind(words.spoken(line)) {
    @kitchen == old @kitchen and (@has_ended or not @is_listening())
  }

  // Looking and listening leave the whole kitchen as it was.
  claim if (old self).only_looks(line) { @kitchen == old @kitchen }

  // Nothing but a move changes a card or a mood, even while they're writing down your memory.
  claim if not (old self).is_move(line) {
    @kitchen.deck == (old self).kitchen.deck and @kitchen.has_moods_of((old self).kitchen)
  }

  // A treat turns the moods of those that it's for, and changes no card.
  claim if (old self).request(line) is some(request) and treat_for(request.verb) is some(treat) {
    @kitchen.is_treated((old self).kitchen, treat, request.sisters)
  }

  // Doubting or coaxing does just what its rule says, to the card that it's about.
  claim if (old self).request(line) is some(request) and request.verb is :doubt | :coax | :why {
    match (old self).card_for(request) {
      none => @kitchen == old @kitchen
      some(at) if request.verb is :doubt => (old self).doubt_leaves(@kitchen, at, request)
      some(at) => (old self).coaxing_leaves(@kitchen, at)
    }
  }

  // A trade hands over the cards that it names, and no other.
  claim if (old self).request(line) is some(request)
      and (request.verb is :give or (request.verb is :swap and not request.topics.is_empty())) {
    (old self).trade_leaves(@kitchen, request.topics)
  }

  // A sister who is named to get a card ends up holding it, unless the trade names the worst day.
  claim if (old self).request(line) is some(request)
      and request.verb is :give | :swap
      and not (old self).names_worst_day(request.topics) {
    every topic in request.topics {
      if topic.receiver is some(sister) and @kitchen.deck.get(topic.memory) is some(memory) {
        memory.card.holder == sister
      }
    }
  }

  // A trade that names the worst day moves no card.
  claim if (old self).request(line) is some(request)
      and request.verb is :give | :swap
      and (old self).names_worst_day(request.topics) {
    @kitchen == old @kitchen
  }

  // A bare swap sends one card each way.
  claim if (old self).request(line) is some(request)
      and request.verb is :swap
      and request.topics.is_empty() {
    (old self).swap_leaves(@kitchen)
  }

  // A trade can be taken back until the next move, and it's just the cards that it moved.
  claim if (old self).request(line) is some(request) and request.verb is :give | :swap {
    @recalls_trade((old self).kitchen)
  } else if (old self).can_follow(line) and (old self).is_move(line) {
    @last_trade.is_empty()
  } else {
    identical(@last_trade, old @last_trade)
  }

  // Taking it back leaves the cards as they were before it. With no trade, nothing changes.
  claim if (old self).request(line) is some(request) and request.verb is :undo {
    (old self).undoing_leaves(@kitchen)
      and if (old @last_trade).is_empty() { @kitchen == old @kitchen }
  }

  // A memento turns up just when its settled tale is traded to its owner, in the mood of that day.
  claim (old self).request(line)?.verb == :undo or @kitchen.finds_fairly((old self).kitchen)

  // Showing one only puts right tiles of its own card. It moves no card, and changes no mood.
  claim if (old self).request(line) is some(request) and request.verb is :show {
    (old self).showing_leaves(@kitchen, request)
  }

  // The ending comes at the first line that deserves it, and at no other.
  claim @kitchen.has_had_ending
    == ((old self).kitchen.has_had_ending
      or (@kitchen.deserves_ending() and not (old self).kitchen.deserves_ending()))

  // No card is settled too soon, and coaxing settles one that's ready.
  claim (old self).settles_fairly(@kitchen)
  claim if (old self).request(line) is some(request)
      and request.verb is :coax | :why
      and (old self).card_for(request) is some(at)
      and (old self).is_ready(at) {
    @kitchen.deck[at].is_settled
  }

  // A card's tellings are laid side by side only by comparing or coaxing that card.
  claim if @side_by_side is some(at) and old @side_by_side != at {
    (old self).request(line) is some(request)
      and request.verb is :compare | :coax | :why
      and (old self).card_for(request) == at
  }

  // They start writing down your memory only if you offer it, or say yes when they've just asked.
  claim if @is_listening() and not (old self).is_listening() {
    (old self).meaning(line) is some(:offer | :reminisce | :check_on_yours)
      or ((old self).meaning(line) is some(:agree) and old @has_just_asked)
  }

  // They've just asked only if it's in their answer to the last line that they could follow.
  claim if (old self).can_follow(line) and @has_just_asked {
    result.lines.has(:speech(:birdie, invitation))
  }

  // Only "come back" spends a visit. It spends one, and they find the cards as you left them.
  claim if (old self).can_follow(line) and (old self).meaning(line) is some(:come_back) {
    @kitchen.visit() == (old self).kitchen.visit() + 1
      and @kitchen.has_cards_of((old self).kitchen, none)
  } else {
    @kitchen.visit() == (old self).kitchen.visit()
  }

  // Saying goodbye ends the run, and spends no visit. Nothing else ends it.
  claim if (old self).can_follow(line) and (old self).meaning(line) is some(:leave) {
    @has_ended and @kitchen == old @kitchen
  } else {
    old @has_ended or not @has_ended
  }

  if @draft is some(answers) {
    reply = requests.understand_while_writing(line, @kitchen, @focus) else return @mishear(line)
    prove if @is_only_asked(line) { reply is :question_again }

    @has_just_asked = false
    return @listen(reply, answers, line)
  }

  request = requests.understand(line, @kitchen, @focus) else return @mishear(line)
  had_just_asked = replace(edit @has_just_asked, false)
  @turns += 1
  if request.topics.last() is some(topic) { @focus = topic.memory }
  if request.verb.ends_chance_to_undo() { @last_trade.clear() }
  var scene = Script {}
  was_complete = @kitchen.is_complete()
  @answer(request, line, had_just_asked, edit scene)
  if not was_complete and @is_ending_due() { @close_shoebox(edit scene) }
  if request.verb is :ask | :ask_for_story | :name_only | :look | :pour | :feed | :swap | :give
      | :wait {
    @ask_for_yours(edit scene)
  }

  scene
}

// They won't mishear the line.
pub fn Sitting.can_follow(self, line: Str) -> Bool {
  if @is_listening() {
    requests.understand_while_writing(line, @kitchen, @focus) is not none
  } else {
    requests.understand(line, @kitchen, @focus) is not none
  }
}

// They're writing down your memory.
pub fn Sitting.is_listening(self) -> Bool { @draft is not none }

fn Sitting.mishear(self, line: Str) -> Script {
  word = requests.strangest_word(line, @kitchen) else "hm"
  var scene = mishearing.mishear(word)
  if @draft is some(answers) {
    @ask_next(answers, edit scene)
  } else {
    scene.hint("They didn't quite catch that. You might try \"{@suggestion()}\", or \"help\".")
  }

  scene
}

fn Sitting.answer(
  edit self,
  request: Request,
  line: Str,
  had_just_asked: Bool,
  edit scene: Script,
) {
  proved require requests.are_distinct(request.topics)
  claim (old self).settles_fairly(@kitchen)
  claim @kitchen.has_had_ending == (old self).kitchen.has_had_ending
  claim if @side_by_side is some(at) and old @side_by_side != at {
    request.verb is :compare | :coax | :why and old @focus == at
  }

  match request.verb {
    :help | :ask_how => help(edit scene)
    :come_back => @come_back(edit scene)
    :recall => @recall(request.number, edit scene)
    :ask_whether => @recall(@kitchen.visit(), edit scene)
    :leave => @leave(edit scene)
    :look => @look(edit scene)
    :open_shoebox => @open_shoebox(edit scene)
    :ask | :ask_for_story | :name_only => @ask(request, edit scene)
    :ask_about_memento => @tell_of_memento(request, edit scene)
    :show => @show_memento(request, edit scene)
    :pour => @treat(:tea, request, edit scene)
    :feed => @treat(:biscuit, request, edit scene)
    :praise => @treat(:kind_word, request, edit scene)
    :sing => @treat(:song, request, edit scene)
    :swap => @swap(request, edit scene)
    :give => @give(request, edit scene)
    :undo => @undo(edit scene)
    :who_changed => @who_changed(request, edit scene)
    :hint => @suggest(edit scene)
    :compare => @compare(edit scene)
    :pry => @pry(edit scene)
    :coax | :why => @coax(edit scene)
    :doubt => @doubt(request, edit scene)
    :offer | :check_on_yours => @offer(edit scene)
    :reminisce => @reminisce(line, edit scene)
    :agree if had_just_asked => @offer(edit scene)
    :agree => agree(edit scene)
    :decline | :never_mind => decline(edit scene)
    :introduce => introduce(request, edit scene)
    :wait => @keep_company(edit scene)
    :greet => @greet(edit scene)
  }
}

// Returns the card in focus. If there's none, a sister asks which you mean.
fn Sitting.card_in_focus(self, edit scene: Script) -> Size? {
  if @focus is none { @ask_which(edit scene) }
  @focus
}

fn Sitting.ask_which(self, edit scene: Script) {
  scene.say(:nell, "Which one, dear? We have {@titles(@kitchen.deck)}.")
}

fn Sitting.titles(self, memories: [Memory]) -> Text {
  script.listed(memories.map(memory => memory.title()))
}

// Picks one of several ways to say a thing.
fn Sitting.vary(self, ways: [Text]) -> Text { ways[(@turns + @kitchen.visit()) % ways.size] }
