// Plays the game on standard input and output, a whole line at a time.
import cli
import io
import ./campaign
import ./session { Session }

// Kindly Accept This Giraffe, a puzzle about exchanging awkward presents. Type help as you play.
data Options {
  palace: campaign.Number = 1,  // the palace to begin in
}

Options is cli.Cli { palace as "PALACE" }

fn show(lines: [Text]) {
  for line in lines { Console.print(line) }
  Console.print("")
}

fn main() -> u8 {
  options = cli.read<Options>("giraffe") catch e { return cli.report(e) }
  play(Session(options.palace)) catch e { return io.report(1, "giraffe: {e}") }
  0
}

fn play(take session: Session) {
  show(session.greeting())
  var input = io.stdin()
  while not session.is_over and input.read_line() is some(line) {
    show(session.respond(line.utf8_lossy()))
  }
}
