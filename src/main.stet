// Reads your lines, and prints the sisters' answers.
import cli
import colors { ColorSupport }
import error
import io
import terminal
import unicode
import ./kitchen { Kitchen }
import ./screen
import ./script { Script }
import ./sitting { Sitting }
import ./storage

// Sit with twins of ninety who trade memories like cards. Type "help" once you're at the table.
data Options {
  kitchen: cli.File?,  // keep the visits in this folder
  seed: Int?,          // choose the sisters' life story, on a first visit
  color: Bool,         // print pastels even when the output isn't a terminal
}

Options is cli.Cli { kitchen as "--kitchen DIR", seed as "--seed N" }

fn perform(scene: Script, palette: ColorSupport) { Console.print(screen.render(scene, palette)) }

fn arrive(folder: Path, seed: Int?) -> Kitchen {
  var kitchen = storage.load(folder) else return Kitchen.new(seed else Random.below(1_000_000))
  if seed is some(wanted) and wanted != kitchen.seed {
    fail error.other("these sisters have seed {kitchen.seed}. For others, name a new --kitchen")
  }

  kitchen.begin_visit()
  kitchen
}

// Whatever changes is saved before it's shown, so they remember all that you saw.
fn visit(options: Options) {
  palette: ColorSupport = if options.color { :ansi256 } else { terminal.palette(:output) }
  folder = options.kitchen?.path() else storage.usual_folder()
  _seat = storage.take_seat(folder)
  var sitting = Sitting.new(arrive(folder, options.seed))
  storage.save(folder, sitting.kitchen)
  perform(sitting.welcome(), palette)

  var input = io.stdin()
  while not sitting.has_ended {
    typed = input.read_line() else return perform(sitting.slip_out(), palette)
    line = script.printable(typed.utf8_lossy())
    if unicode.trim(line).is_empty() { continue }

    before = copy sitting.kitchen
    scene = sitting.hear(line)
    if sitting.kitchen != before { storage.save(folder, sitting.kitchen) }

    // A terminal shows what you type. Otherwise it's echoed, so that the output reads as a whole.
    Console.print(if Terminal.is_terminal(:input) { "" } else { "> {line}\n" })
    perform(scene, palette)
  }
}

fn main() -> u8 {
  options = cli.read<Options>("that-happened-to-me") catch e { return cli.report(e) }
  visit(options) catch e { return io.report(1, "that-happened-to-me: {e}") }
  0
}
