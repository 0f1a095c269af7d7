// These tests run the real main on a simulated machine.
import server/scenarios { CommandResult, run_command }

fn with_tool(scene: fn()) { scenarios.run(main, autostart: false, scene) }

test "say prints the muffled sentence and its breaths" with scenarios {
  with_tool(() => {
    expect run_command("say 'I did it for science'") == CommandResult {
      stdout: "I ih ih hor hiyeh\n  breath 1: I ih ih\n  breath 2: hor\n  breath 3: hiyeh\n",
    }
  })
}

test "a wrong command line exits with 2" with scenarios {
  with_tool(() => {
    expect run_command("say").exit_code == 2
    expect run_command("lick").exit_code == 2
    expect run_command("--help").stdout.contains("usage")
  })
}

test "rules prints a file that reads back as the standard grammar" with scenarios {
  with_tool(() => {
    printed = run_command("rules").stdout
    expect printed.contains("\nee = F")
    expect grammar.Grammar.rewritten(printed) == grammar.Grammar.standard()
  })
}
