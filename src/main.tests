// The command line itself. Other files test what each command makes, and share `with_tool`.
import server/scenarios { CommandResult, read_file, run_command, write_file }

// Runs `scene` on a simulated machine that has the real main installed.
pub fn with_tool(scene: fn()) { scenarios.run(main, autostart: false, scene) }

test "any option that's given twice is refused, under either name and with any value"
    with scenarios {
  command = each("draw oh", "rescue oh", "compare oh mm")
  (options, name) = each(
    ("-o a.svg -o a.svg", "--out"),
    ("-oa.svg --out b.svg", "--out"),
    ("--out=a.svg --seed 2 -o b.svg", "--out"),
    ("--seed 1 -o a.svg --seed=1", "--seed"),
    ("--rules empty --rules empty -o a.svg", "--rules"),
    ("--words=empty -o a.svg --words empty", "--words"),
  )
  with_tool(() => {
    write_file("empty", "")
    result = run_command("{command} {options}")
    expect result.exit_code == 2 and result.stdout == ""
    expect result.stderr.lines().size == 1 and result.stderr.contains("{name} was given twice")
    expect read_file("a.svg") is none and read_file("b.svg") is none
  })
}

test "a wrong command line exits with 2" with scenarios {
  with_tool(() => {
    expect run_command("say").exit_code == 2
    expect run_command("lick").exit_code == 2
    expect run_command("--help").stdout.contains("usage")
  })
}

test "rules prints a file that reads back as the standard grammar" with scenarios {
  with_tool(() => {
    printed = run_command("rules").stdout
    expect printed.contains("\nee = F") and printed.contains("100 steps at most")
    expect grammar.Grammar.rewritten(printed) == grammar.Grammar.standard()
  })
}

test "draw prints a sheet, or saves the same one" with scenarios {
  with_tool(() => {
    printed = run_command("draw 'I did it for <science> & you'").stdout
    expect printed.starts_with("<svg ") and printed.ends_with("</svg>\n")
    expect printed.contains("“I did it for &lt;science&gt; &amp; you”")
    expect printed.contains(">BREATH 1<") and printed.contains(">120 STUCK<")
    expect run_command("draw 'I did it for <science> & you' -o a.svg") == CommandResult {}
    expect read_file("a.svg") == printed
  })
}

test "a drawing that can't be saved exits with 1" with scenarios {
  with_tool(() => {
    expect run_command("draw ee -o no/such/folder.svg").exit_code == 1
  })
}

test "every sheet can be drawn when the rules grow nothing" with scenarios {
  with_tool(() => {
    write_file("bare", "m =")
    result = run_command("{each("draw ''", "rescue ''", "compare '' mm")} --rules bare")
    expect result.exit_code == 0 and result.stdout.ends_with("</svg>\n")
    expect not result.stdout.contains("NaN") and not result.stdout.contains("\"callout\"")
  })
}
