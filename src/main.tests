// The command line itself. Other files test what each command makes, and share `with_tool`.
import server/scenarios { CommandResult, read_file, run_command, write_file }

// Runs `scene` on a simulated machine that has the real main installed.
pub fn with_tool(scene: fn()) { scenarios.run(main, autostart: false, scene) }

test "any option that's given twice is refused, under either name and with any value"
    with scenarios {
  command = each("draw oh", "rescue oh", "compare oh mm")
  (options, name) = each(
    ("-o a.svg -o a.svg", "--out"),
    ("-oa.svg --out b.svg", "--out"),
    ("--out=a.svg --seed 2 -o b.svg", "--out"),
    ("--seed 1 -o a.svg --seed=1", "--seed"),
    ("--rules empty --rules empty -o a.svg", "--rules"),
    ("--words=empty -o a.svg --words empty", "--words"),
  )
  with_tool(() => {
    write_file("empty", "")
    result = run_command("{command} {options}")
    expect result.exit_code == 2 and result.stdout == ""
    expect result.stderr.lines().size == 1 and result.stderr.contains("{name} was given twice")
    expect read_file("a.svg") is none and read_file("b.svg") is none
  })
}

test "a wrong command line exits with 2" with scenarios {
  with_tool(() => {
    expect run_command("say").exit_code == 2
    expect run_command("lick").exit_code == 2
    expect run_command("--help").stdout.contains("usage")
  })
}

test "rules prints a file that reads back as the standard grammar" with scenarios {
  with_tool(() => {
    printed = run_command("rules").stdout
    expect printed.contains("\nee = F") and printed.contains("100 steps at most")
    expect grammar.Grammar.rewritten(printed) == grammar.Grammar.standard()
  })
}

// Any change to a standard rule changes everybody's frost, so they're written out again here.
const printed_rules = """
  # Each sound has a rule, which grows a branch from left to right.
  #
  #   F        grow one step forward, or stop here if something is in the way
  #   +60 -60  turn left or right by that many degrees (0 to 360)
  #   ~10      turn at random by up to that many degrees (0 to 360)
  #   40%      change the length of a step (1% to 400%)
  #   flip     swap left and right from here on
  #   [ ]      grow what's inside as a side branch
  #   self     grow this sound's rule again from here
  #   next     grow the rule of the next sound in the breath
  #
  # A rule may have 100 steps at most. Each of the above is one step, and so is each [ and each ].
  # A branch needs an F before self or next. A sound that you leave out keeps its standard rule.

  # Long vowels stretch into ferns.
  ee = F [+60 F 30% next] [-60 F 30% next] F [+60 44% self] [-60 44% self] 87% self
  ay = F [+45 40% self] [-45 40% self] [+110 22% next] flip ~4 91% self
  i  = F [+60 36% self] [-60 36% self] [+125 20% next] flip 92% self
  oh = F [+65 38% self] [-55 32% self] [-125 22% next] +6 92% self
  oo = F [+70 30% self] [-50 40% self] [+130 20% next] -9 92% self
  ah = F [+80 36% self] [-80 36% self] [+35 18% next] flip ~3 91% self
  or = F [+55 37% self] [-55 37% self] [-120 22% next] +3 92% self
  er = F [+60 44% self] -12 F [-60 44% self] [+90 26% next] +12 86% self
  ow = F [+50 42% self] [-70 32% self] [+120 20% next] -5 ~5 90% self

  # Short vowels are spurs.
  ih = F [+60 32% self] [-60 32% self] F [+60 45% next] [-60 45% next] 62% self
  eh = F F [+60 48% next] [-60 48% self] flip 60% self
  a  = F F [+60 42% self] [-60 42% self] [+120 30% next] [-120 30% next] 55% self
  o  = F F [+90 45% self] [-90 45% self] 55% next

  # Huffs feather.
  h  = [+30 F +12 70% F] [-30 F -12 70% F] 65% F +3 140% self

  # Grunts fork.
  uh = F ~8 F [+30 70% self] [-30 70% self] [-100 30% next]
  g  = F F [+60 62% self] [-60 62% self] 45% next
  ng = F ~12 F [+22 76% self] [-38 66% self] +80 40% next

  # A hum winds into a hexagonal scroll, and glides curl.
  m  = F [-60 50% next] F +60 88% self
  y  = F [-50 42% next] +18 90% self
  w  = F [+50 42% next] -24 91% self

  """

test "rules prints the standard rules and their notation" with scenarios {
  with_tool(() => {
    expect run_command("rules") == CommandResult { stdout: printed_rules }
  })
}

test "draw prints a sheet, or saves the same one" with scenarios {
  with_tool(() => {
    printed = run_command("draw 'I did it for <science> & you'").stdout
    expect printed.starts_with("<svg ") and printed.ends_with("</svg>\n")
    expect printed.contains("“I did it for &lt;science&gt; &amp; you”")
    expect printed.contains(">BREATH 1<") and printed.contains(">120 STUCK<")
    expect run_command("draw 'I did it for <science> & you' -o a.svg") == CommandResult {}
    expect read_file("a.svg") == printed
  })
}

test "a drawing that can't be saved exits with 1" with scenarios {
  with_tool(() => {
    expect run_command("draw ee -o no/such/folder.svg").exit_code == 1
    result = run_command("draw oh -o no/such/sheet.svg")
    expect result.exit_code == 1 and result.stdout == "" and result.stderr.contains("sheet.svg")
  })
}

test "every sheet can be drawn when the rules grow nothing" with scenarios {
  with_tool(() => {
    write_file("bare", "m =")
    result = run_command("{each("draw ''", "rescue ''", "compare '' mm")} --rules bare")
    expect result.exit_code == 0 and result.stdout.ends_with("</svg>\n")
    expect not result.stdout.contains("NaN") and not result.stdout.contains("\"callout\"")
  })
}
