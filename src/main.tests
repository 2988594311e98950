// These tests run the real main on a simulated machine. Those with --ledger are in
// ledger_file.tests.
import server/scenarios { run_command }

pub fn with_tool(scene: fn()) { scenarios.run(main, autostart: false, scene) }

test "the first palace can be played to a win" with scenarios {
  with_tool(() => {
    run = run_command("", input: "send two peacocks\r\n2\n3\n1\n4")
    expect run.exit_code == 0 and run.stderr == ""
    expect run.stdout.contains("You won in 5 exchanges. It can't be done in fewer.\n")
  })
}

test "nothing is obeyed after quit" with scenarios {
  with_tool(() => {
    expect run_command("", input: "quit\n1\n").stdout.ends_with("pretend to be out.\n\n")
  })
}

test "play can begin in any palace" with scenarios {
  with_tool(() => {
    expect run_command("3").stdout.contains("== Palace 3: The Narrow Folly ==")
  })
}

test "a wrong command line is refused" with scenarios {
  with_tool(() => { expect run_command(each("--llama", "0", "x")).exit_code == 2 })
}
