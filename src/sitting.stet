// One sitting at the kitchen table: it hears a line, and answers with a scene.
import ./cards { Card }
import ./details { Change }
import ./kitchen { Kitchen, Memory }
import ./mishearing
import ./requests { Request, Topic }
import ./script { Script }
import ./tales
import ./worst_days { WorstDay }
import ./sisters { Mood, Sister, Slot, Treat }

part scenes_coaxing
part scenes_history
part scenes_looking
part scenes_trading
part scenes_treating
part scenes_visiting
part scenes_worst_day, suggestions

pub type Sitting {
  pub readonly kitchen: Kitchen,
  pub readonly has_ended: Bool = false,
  focus: Size? = none,         // the card that was last talked about
  side_by_side: Size? = none,  // the card whose two tellings are laid out
  turns: Size = 0,             // lines understood so far, which vary what the sisters say
}

pub fn Sitting.new(take kitchen: Kitchen) -> Sitting { Sitting { kitchen } }

pub fn Sitting.hear(edit self, line: Str) -> Script {
  request = requests.understand(line, @kitchen, @focus) else return @mishear(line)
  @turns += 1
  if request.topics.last() is some(topic) { @focus = topic.memory }
  var scene = Script {}
  @answer(request, edit scene)
  scene
}

fn Sitting.mishear(self, line: Str) -> Script {
  word = requests.strangest_word(line, @kitchen) else "hm"
  var scene = mishearing.mishear(word)
  scene.hint("They didn't quite catch that. You might try \"{@suggestion()}\", or \"help\".")
  scene
}

fn Sitting.answer(edit self, request: Request, edit scene: Script) {
  match request.verb {
    :help => help(edit scene)
    :come_back => @come_back(edit scene)
    :recall => @recall(request.number, edit scene)
    :leave => @leave(edit scene)
    :look => @look(edit scene)
    :ask | :name_only => @ask(request, edit scene)
    :pour => @treat(:tea, request, edit scene)
    :feed => @treat(:biscuit, request, edit scene)
    :praise => @treat(:kind_word, request, edit scene)
    :sing => @treat(:song, request, edit scene)
    :swap => @swap(request, edit scene)
    :give => @give(request, edit scene)
    :who_changed => @who_changed(request, edit scene)
    :hint => @suggest(edit scene)
    :compare => @compare(edit scene)
    :pry => @pry(edit scene)
    :coax | :why => @coax(edit scene)
    :doubt => @doubt(request, edit scene)
    :greet => @greet(edit scene)
  }
}

// Returns the card in focus. If there's none, a sister asks which you mean.
fn Sitting.card_in_focus(self, edit scene: Script) -> Size? {
  if @focus is none {
    scene.say(:nell, "Which one, dear? We have {@titles(@kitchen.deck)}.")
  }

  @focus
}

fn Sitting.titles(self, memories: [Memory]) -> Text {
  script.listed(memories.map(memory => memory.title()))
}

// Picks one of several ways to say a thing.
fn Sitting.vary(self, ways: [Text]) -> Text { ways[(@turns + @kitchen.visit()) % ways.size] }
