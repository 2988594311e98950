// Plays the game on standard input and output, a whole line at a time.
import cli
import io
import ./session { Session }

// Kindly Accept This Giraffe, a puzzle about exchanging awkward presents. Type help as you play.
data Options {}

Options is cli.Cli {}

fn show(lines: [Text]) {
  for line in lines { Console.print(line) }
  Console.print("")
}

fn main() -> u8 {
  _ = cli.read<Options>("giraffe") catch e { return cli.report(e) }
  play(Session()) catch e { return io.report(1, "giraffe: {e}") }
  0
}

fn play(take session: Session) {
  show(session.greeting())
  var input = io.stdin()
  while not session.is_over and input.read_line() is some(line) {
    show(session.respond(line.utf8_lossy()))
  }
}
