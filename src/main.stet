// Reads your lines, and prints the sisters' answers.
import cli
import colors { ColorSupport }
import io
import terminal
import unicode
import ./kitchen { Kitchen }
import ./screen
import ./script { Script }
import ./sitting { Sitting }

const program = "that-happened-to-me"

// Sit with twins of ninety who trade memories like cards. Type "help" once you're at the table.
data Options {
  seed: Int?,   // choose the sisters' life story
  color: Bool,  // print pastels even when the output isn't a terminal
}

Options is cli.Cli { seed as "--seed N" }

fn perform(scene: Script, palette: ColorSupport) { Console.print(screen.render(scene, palette)) }

fn visit(options: Options) {
  palette: ColorSupport = if options.color { :ansi256 } else { terminal.palette(:output) }
  var sitting = Sitting.new(Kitchen.new(options.seed else Random.below(1_000_000)))
  perform(sitting.welcome(), palette)

  var input = io.stdin()
  while not sitting.has_ended {
    typed = input.read_line() else return perform(sitting.slip_out(), palette)
    line = script.printable(typed.utf8_lossy())
    if unicode.trim(line).is_empty() { continue }

    // A terminal shows what you type. Otherwise it's echoed, so that the output reads as a whole.
    Console.print(if Terminal.is_terminal(:input) { "" } else { "> {line}\n" })
    perform(sitting.hear(line), palette)
  }
}

fn main() -> u8 {
  options = cli.read<Options>(program) catch e { return cli.report(e) }
  visit(options) catch e { return io.report(1, "{program}: {e}") }
  0
}
