// Reads the player's lines from standard input, and prints the narrator's replies.
must only panic explicitly

import cli
import io
import ./agenda { Day }
import ./page { Page }
import ./session { Session }

// Bless You, Whoever You Are: a household farce. Type HELP once it has begun.
data Options {
  seed: Int?,      // play the same afternoon each time
  thursday: Bool,  // play the return visit, with other chores and a net
}

Options is cli.Cli { seed as "--seed N" }

fn show(page: Page) {
  for line in page.lines { Console.print(line) }
  if not page.lines.is_empty() { Console.print("") }
}

fn play(seed: Int, day: Day) {
  var session = Session(seed, day), input = io.stdin()
  is_interactive = Terminal.is_terminal(:input) and Terminal.is_terminal(:output)
  show(session.opening())
  while not session.is_over() {
    if is_interactive { io.write_stdout("> ") }
    line = input.read_line() else return
    show(session.reply(line.utf8_lossy()))
  }
}

fn main() -> u8 {
  options = cli.read<Options>("bless-you") catch e { return cli.report(e) }
  seed = options.seed else Random.below(Int.max_value())
  day: Day = if options.thursday { :thursday } else { :ordinary }
  play(seed, day) catch e { return io.report(1, "bless-you: {e}") }
  0
}
