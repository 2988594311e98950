// These tests run the real main with --ledger, on a simulated machine. Commas separate typed lines.
import sim
import system { FileTime }
import server/scenarios {
  CommandResult, HostProcess, becomes_true, check_all_or_nothing, check_concurrent, main_host,
  read_file, read_file_bytes, remove_file, set_disk_fault, run_command, start_command, write_file,
}
import ./main { with_tool }
import ./playing { lodge_win }

// The version before `best` saved this, after palace 3, a hint and a win.
const earlier_ledger = `{"current":3,"palaces":[{"number":3,"sent":[2,4,1,3,2,3,2,5],"hints":1,`
  + `"was_nudged":false,"best":{"sent":[2,4,1,3,2,3,2,5],"help":"hints"}}]}`

const has_changed = "giraffe: can't save \"book\": it has changed since it was read\n"

// Plays these lines to the end of the input, and returns what's printed.
fn played(arguments: Str, lines: Str) -> Text {
  run = run_command(arguments, input: lines.replace(",", "\n"))
  expect run.exit_code == 0 and run.stderr == ""
  run.stdout
}

// Starts a game that goes on waiting for input.
fn started(arguments: Str) -> HostProcess {
  game = start_command(arguments)
  expect becomes_true(1m, () => game.stdout().contains("== Palace"))
  game
}

fn type_until(game: HostProcess, lines: Str, shown: Str) {
  game.type_text("{lines.replace(",", "\n")}\n")
  expect becomes_true(1m, () => game.stdout().contains(shown))
}

fn kill(game: HostProcess) {
  game.signal(:kill)
  expect game.wait_for_exit(1m) is not none
}

fn refusal(reason: Str) -> CommandResult {
  CommandResult { exit_code: 1, stderr: "giraffe: {reason}\n" }
}

// Types a line that has to be saved, and expects the game to end and leave "book" as it is.
fn expect_has_changed(game: HostProcess, line: Str) {
  shown = game.stdout()
  found = read_file_bytes("book")
  game.type_text("{line}\n")
  expect game.wait_for_exit(1m) == 1 and game.stdout() == shown
  expect game.stderr() == has_changed
  expect read_file_bytes("book") == found
}

// Returns each name on the disk, with what it holds if it's a file.
fn whole_disk() -> List<Text> {
  names = main_host().run_function(() => io.walk(".", _ => true).map(entry => entry.path.display()))
  names.map(name => "{name}: {read_file(name) else ""}")
}

// What another program may do to "book", if it's there, between two of a game's lines.
type Edit = keep | set_byte(at: u8, to: u8) | cut(at: u8) | append(List<u8>)
type Meddling = write(Edit) | move_in(Edit) | touch | make_private | remove
type Turns = List<List<Meddling>> where it.size <= 4 and it.all(turn => turn.size <= 3)

fn Edit.applied_to(self, take contents: List<u8>) -> List<u8> {
  match self {
    :keep => {}
    :set_byte(at, to) => if at < contents.size { contents[at] = to }
    :cut(at) => contents.truncate(at)
    :append(more) => contents.extend(more)
  }

  contents
}

// Whatever is written gets the date that "book" had.
fn meddle(meddling: Meddling) {
  was = file_details.metadata("book", follow: true) else return
  match meddling {
    :write(change) => {
      contents = change.applied_to(io.read("book"))
      file = io.open_to_write("book")
      file.write_at(0, contents)
      file.resize(contents.size)
    }
    :move_in(change) => io.save("book", change.applied_to(io.read("book")))
    :touch => return file_details.set_times("book", FileTime.from_seconds(1), was.accessed)
    :make_private => return file_details.chmod("book", 0o600)
    :remove => return io.remove("book")
  }

  file_details.set_times("book", was.modified, was.accessed)
}

// ---- From one run to the next ----

test "a run begins in PALACE, or else where the last one was" with scenarios {
  with_tool(() => {
    _ = played("--ledger book", "1,palace 2,1")
    expect played("--ledger book 1", "moves").contains("So far: 1.")
    output = played("--ledger book", "palace 2,moves")
    expect output.contains("== Palace 1:") and output.contains("So far: 1.")

    _ = played("3 --ledger=book", "")
    expect played("--ledger book", "").contains("== Palace 3:")
  })
}

test "a killed game loses nothing that it showed" with scenarios {
  with_tool(() => {
    game = started("--ledger book")
    type_until(game, "palace 9,2,3,4", "You send a harp and a mirror")
    kill(game)

    output = played("--ledger book", "moves,3,5,5,5,2,5,2,next,palaces")
    expect output.contains("== Palace 9:") and output.contains("\nSo far: 2 3 4.\n")
    expect output.contains(
      "fewer.\nThis win: 10 exchanges, unaided. Your best: 10 exchanges, unaided.\n"
    )
    expect output.contains("\n9  The Damp Chateau  won in 10, unaided\nFrom 9 on")
    expect output.ends_with("\nPalaces won: 1.\n\n")
  })
}

test "quitting doesn't clear help" with scenarios {
  with_tool(() => {
    expect played("--ledger book", "5,nudge,restart,quit").contains("Undo 1")
    output = played("--ledger book", "{lodge_win},afresh,{lodge_win}")
    expect output.contains(
      "This win: 5 exchanges, with nudges. Your best: 5 exchanges, with nudges."
    )
    expect output.contains("This win: 5 exchanges, unaided. Your best: 5 exchanges, unaided.")
  })
}

test "best lists a win that an earlier version saved" with scenarios {
  with_tool(() => {
    write_file("book", earlier_ledger)
    expect played("--ledger book", "best")
      .ends_with("\n\nYour best: 8 exchanges, with hints.\nIt went: 2 4 1 3 2 3 2 5.\n\n")
    expect read_file("book") == earlier_ledger
  })
}

test "the help that best brings back is saved before the win is shown" with scenarios {
  with_tool(() => {
    help = each("hint", "nudge")
    game = started("--ledger book")
    type_until(game, "{help},{lodge_win},afresh,best", "It went: 1 2 3 1 4.")
    kill(game)
    expect played("--ledger book", lodge_win).contains("This win: 5 exchanges, with {help}s.")
  })
}

test "the help that best brings back is saved as recalled_help, and isn't announced again"
    with scenarios {
  with_tool(() => {
    _ = played("--ledger book", "nudge,{lodge_win},afresh,best")
    expect read_file("book")
      == `{"current":1,"palaces":[{"number":1,"sent":[],"hints":0,"was_nudged":false,`
        + `"recalled_help":"nudges","best":{"sent":[1,2,3,1,4],"help":"nudges"}}]}`

    output = played("--ledger book", "best,{lodge_win}")
    expect output.contains("\n\nYour best: 5 exchanges, with nudges.\nIt went: 1 2 3 1 4.\n\n")
    expect output.contains("This win: 5 exchanges, with nudges.")
  })
}

// ---- Files that are refused at the start ----

test "a file that isn't a whole ledger is refused, and left as it was" with scenarios {
  with_tool(() => {
    _ = played("--ledger good", "1,2")
    good = read_file("good") else panic("it was just saved")
    contents = each("shopping list", "", good[..good.size / 2], "\{}")
    write_file("bad", contents)

    run = run_command("--ledger bad 2", input: "1\n")
    expect run.exit_code == 1 and run.stdout == ""
    expect run.stderr.starts_with("giraffe: bad: not a whole ledger (")
    expect read_file("bad") == contents
  })
}

test "forbidden play and a missing folder are refused" with scenarios {
  with_tool(() => {
    forged = `{"current":1,"palaces":[{"number":1,"sent":[4],"hints":0,"was_nudged":false}]}`
    write_file("bad", forged)
    expect run_command("--ledger bad 2")
      == refusal("bad: palace 1 has an exchange that the rules forbid")
    expect read_file("bad") == forged
    expect run_command("--ledger attic/book") == refusal(`"attic/book": no such file or folder`)
  })
}

test "a ledger that lists a palace twice is refused, and left as it was" with scenarios {
  with_tool(() => {
    repeated = `{"current":1,"palaces":[{"number":1,"sent":[1],"hints":0,"was_nudged":false},`
      + `{"number":1,"sent":[5],"hints":0,"was_nudged":false}]}`
    write_file("bad", repeated)
    expect run_command("--ledger bad") == refusal("bad: palace 1 is listed twice")
    expect read_file("bad") == repeated
  })
}

test "a FILE is refused at the start, and left alone, just when it can't be saved" with scenarios {
  with_tool(() => {
    file_mode: Int? = each(none, 0o644, 0o444)  // With none, it's missing.
    folder_mode = each(0o755, 0o555)
    links_mode = each(0o755, 0o555)
    folder_ending = each("", "/", "//", "/.")  // Only a folder can be named with one of these.
    name = each("saves/book{folder_ending}", "links/link{folder_ending}", "links/chain")
    main_host().run_function(() => {
      io.make_folders("saves")
      io.make_folders("links")
      file_details.make_symlink("../saves/book", "links/link")
      file_details.make_symlink(system.any_path("link{folder_ending}"), "links/chain")
      if file_mode is some(mode) {
        io.save("saves/book", earlier_ledger)
        file_details.chmod("saves/book", mode)
      }

      file_details.chmod("saves", folder_mode)
      file_details.chmod("links", links_mode)
    })

    before = whole_disk()
    run = run_command("--ledger {name}", input: "look\n")
    if folder_mode == 0o555 or file_mode == 0o444 or folder_ending != "" {
      expect run.exit_code == 1 and run.stdout == "" and run.stderr.contains(name)
      expect whole_disk() == before
    } else {
      expect run.exit_code == 0 and (file_mode is none or whole_disk() == before)
      _ = played("--ledger {name}", "palace 1,1")
      expect played("--ledger saves/book", "moves").contains("So far: 1.")
    }
  })
}

test "a FILE that ends in a slash is refused, and nothing is created" with scenarios {
  with_tool(() => {
    before = whole_disk()
    expect run_command("--ledger saves/", input: "1\n") == refusal(`"saves/": it isn't a folder`)
    expect whole_disk() == before
  })
}

// ---- Saves that fail ----

test "a save that fails ends the game in place of its reply" with scenarios {
  with_tool(() => {
    game = started("--ledger book")
    type_until(game, "1", "You send two peacocks")
    set_disk_fault(each(:full, :error))

    // These change nothing, so they aren't saved.
    type_until(game, "2 5,4,best,moves", "So far: 1.")

    shown = game.stdout()
    good = read_file("book")
    game.type_text("{each("2", "undo", "restart", "afresh", "hint", "nudge", "next")}\n")
    expect game.wait_for_exit(1m) == 1 and game.stdout() == shown
    expect game.stderr().contains(`giraffe: can't save "book": `)

    set_disk_fault(:ok)
    expect read_file("book") == good
  })
}

test "whatever fails, the ledger is the old one or the new one" with scenarios {
  with_tool(() => {
    _ = played("--ledger book", "hint,1,2,3,1")
    check_all_or_nothing("--ledger book", input: "4\n")
  })
}

test "whatever fails, a new ledger is whole or isn't there" with scenarios {
  with_tool(() => check_all_or_nothing("--ledger book"))
}

// ---- Other games ----

test "a ledger has one game at a time" with scenarios {
  with_tool(() => {
    first = started("--ledger book")
    expect run_command("--ledger book") == refusal("book: another game is using it")
    type_until(first, "1", "You send two peacocks")
    expect run_command("--ledger ./book 2") == refusal("./book: another game is using it")
    type_until(first, "2", "receive three harps")
    expect played("--ledger other", "moves").contains("Nothing has been sent.")

    kill(first)
    expect played("--ledger book", "moves").contains("So far: 1 2.")
  })
}

test "of two games at once, neither loses the other's play" with scenarios {
  with_tool(() => {
    if each(false, true) { _ = played("--ledger book 3", "hint") }
    check_concurrent(
      "--ledger book 1",
      "--ledger book 2",
      busy: ["another game is using it"],
      first_input: "1\n2\n",
      second_input: "1\n",
    )
  })
}

// ---- What other programs write ----

test "a save doesn't replace a file that has taken the ledger's place" with scenarios {
  with_tool(() => {
    game = started("--ledger book")
    remove_file("book")
    write_file("book", "shopping list")
    expect_has_changed(game, "1")
  })
}

test "a backup that's copied over the ledger in use is kept" with scenarios {
  with_tool(() => {
    _ = played("--ledger backup", "{lodge_win},quit")
    game = started("--ledger book")
    type_until(game, "5", "You send a giraffe")
    write_file("book", read_file("backup") else panic("it was just saved"))
    expect_has_changed(game, "undo")
    expect played("--ledger book", "best").contains("Your best: 5 exchanges, unaided.")
  })
}

test "a line that changes nothing is answered, even if the ledger has changed" with scenarios {
  with_tool(() => {
    game = started("--ledger book")
    type_until(game, "1", "You send two peacocks")
    write_file("book", "shopping\n")
    type_until(game, "moves,quit", "So far: 1.")
    expect game.wait_for_exit(1m) == 0 and read_file("book") == "shopping\n"
  })
}

test "a save fails just when something else has written the ledger" (is_resumed: Bool, turns: Turns)
    with scenarios {
  with_tool(() => {
    // This isn't spaced as the game would write it.
    if is_resumed { write_file("book", `{ "current": 1, "palaces": [] }`) }
    game = started("--ledger book")
    for index, turn in turns {
      ours = read_file_bytes("book")
      for meddling in turn { main_host().run_function(() => meddle(meddling)) }
      found = read_file_bytes("book")
      if found is not none and (found != ours or turn.any(meddling => meddling is :move_in(_))) {
        return expect_has_changed(game, "next")
      }

      type_until(game, "next", "== Palace {index + 2}:")
    }

    kill(game)
    expect played("--ledger book", "").contains("== Palace {turns.size + 1}:")
  })
}

test "a write during a save is kept, unless it comes just before the rename" with scenarios {
  with_tool(() => {
    var losses = 0
    for operation in 1..=40 {
      game = started("--ledger book")
      (exit_code, write) = sim.pause_at_file_operation(
        operation,
        1m,
        () => {
          game.type_text("1\nquit\n")
          game.wait_for_exit(1m)
        },
        _ => write_file("book", "shopping"),
      )

      if operation == 40 { expect write is none }  // So no operation was left out.
      if exit_code != 0 { expect exit_code == 1 and game.stderr() == has_changed }
      if write is not none and read_file("book") != "shopping" { losses += 1 }
      remove_file("book")
    }

    expect losses <= 1
  })
}
