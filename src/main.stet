// Plays the game on standard input and output, a whole line at a time.
import cli
import io
import json
import ./campaign
import ./ledger { Forbidden, Ledger }
import ./ledger_file { LedgerFile }
import ./session { Session }

// Kindly Accept This Giraffe, a puzzle about exchanging awkward presents. Type help as you play.
data Options {
  palace: campaign.Number?,  // the palace to begin in, if not 1 or where the ledger left off
  ledger: cli.File?,         // keep attempts and wins in this file, between runs
}

Options is cli.Cli { palace as "PALACE", ledger as "--ledger FILE" }

fn show(lines: [Text]) {
  for line in lines { Console.print(line) }
  Console.print("")
}

fn main() -> u8 {
  options = cli.read<Options>("giraffe") catch e { return cli.report(e) }
  if options.ledger is some(file) { return play_with_ledger(file.path(), options.palace) }
  play(Session(options.palace else 1), _ => {}) catch e { return io.report(1, "giraffe: {e}") }
  0
}

type NotSaved { cause: io.Error }

fn play_with_ledger(path: Path, palace: campaign.Number?) -> u8 {
  {
    var file = LedgerFile.open(path, if_missing: Ledger { current: palace else 1, palaces: [] })
    resumed = Session.resume(Ledger { ..file.ledger, current: palace else file.ledger.current })
    play(resumed, session => {
      file.save(session.ledger()) catch cause { fail NotSaved { cause } }
    })
  } catch e {
    return io.report(1, match e {
      io.Error(failure) if failure.reason is :busy => "giraffe: {path}: another game is using it"
      io.Error(failure) => "giraffe: {failure}"
      json.Error(failure) => "giraffe: {path}: not a whole ledger ({failure})"
      Forbidden(play) => "giraffe: {path}: palace {play.number} {play.foul.words}"
      NotSaved(failure) => "giraffe: can't save {failure.cause}"
    })
  }

  0
}

fn play<E>(take session: Session, save: fn(Session) fails E) {
  save(session)
  show(session.greeting())
  var input = io.stdin()
  while not session.is_over and input.read_line() is some(line) {
    reply = session.respond(line.utf8_lossy())
    save(session)
    show(reply)
  }
}
