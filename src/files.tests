// Rules files and word lists, as the commands read them: each is used or refused, and never
// replaced.
import server/scenarios { CommandResult, read_file, run_command, write_file }
import ./main { with_tool }

test "a wrong word list is refused, even if its words aren't spoken" with scenarios {
  command = each("say", "draw", "draw -o a.svg", "rescue -o a.svg", "compare mm")
  (list, message) = each(
    ("Zoë = zoey\n\n# again\nZOE = zo\nlaugh =\n", "line 4: 'ZOE' already has an entry"),
    ("4th = forth\rwell-fed = welfed\r", "line 2: expected just one word or number before the ="),
  )
  with_tool(() => {
    write_file("mine", list)
    expect run_command("{command} oh --words mine")
      == CommandResult { exit_code: 2, stderr: "frost: mine, {message}\n" }
    missing = run_command("{command} oh --words missing")
    expect missing.exit_code == 2 and missing == run_command("draw oh --rules missing")
    expect read_file("a.svg") is none
  })
}

test "a word list isn't overwritten" with scenarios {
  with_tool(() => {
    write_file("mine", "laugh = larf\n")
    expect run_command("{each("draw", "rescue", "compare mm")} oh -o ./mine --words mine")
      == CommandResult { exit_code: 2, stderr: "frost: --out would overwrite the word list\n" }
    expect read_file("mine") == "laugh = larf\n"
  })
}

test "a second word list or rules file is refused, and the first isn't overwritten" with scenarios {
  (command, option) = each(
    ("say 'a b' --words a.words --words b.words", "--words"),
    ("draw tea --words a.words --words b.words -o a.words", "--words"),
    ("compare oh tea --rules my.rules --rules my.rules", "--rules"),
  )
  with_tool(() => {
    write_file("a.words", "a = oh\n")
    write_file("b.words", "b = ee\n")
    write_file("my.rules", "oh = F F\n")
    result = run_command(command)
    expect read_file("a.words") == "a = oh\n"
    expect result.exit_code == 2 and result.stdout == "" and result.stderr.contains(option)
    expect run_command("say a --words a.words") == CommandResult { stdout: "oh\n  breath 1: oh\n" }
  })
}

test "bad rules are reported, and nothing is saved or overwritten" with scenarios {
  with_tool(() => {
    write_file("bad", "\nee = F [")
    expect run_command("draw ee --rules bad -o a.svg")
      == CommandResult { exit_code: 2, stderr: "frost: bad, line 2: the brackets don't match\n" }
    expect run_command("draw ee --rules missing -o a.svg").exit_code == 2
    expect read_file("a.svg") is none

    write_file("good", "ee = F")
    expect run_command("draw ee --rules good -o ./good")
      == CommandResult { exit_code: 2, stderr: "frost: --out would overwrite the rules\n" }
    expect read_file("good") == "ee = F"
    expect run_command("draw ee --rules good -o new.svg") == CommandResult {}
  })
}

test "a rule that calls itself before it grows is refused with its line" with scenarios {
  with_tool(() => {
    write_file("my.rules", "ee = F\n\noh = [F] self\n")
    result = run_command("draw oh --rules my.rules")
    expect result.exit_code == 2 and result.stdout == "" and result.stderr.contains("line 3")
  })
}

test "the rescue doesn't overwrite the rules" with scenarios {
  with_tool(() => {
    write_file("my.rules", "oh = F\n")
    expect run_command("rescue oh --rules my.rules -o ./my.rules")
      == CommandResult { exit_code: 2, stderr: "frost: --out would overwrite the rules\n" }
    expect read_file("my.rules") == "oh = F\n"
  })
}

test "rules after a comment are used, though the lines end in a bare CR" with scenarios {
  with_tool(() => {
    write_file("mine", "# mine\roh = F\r")
    expect run_command("draw oh --rules mine").stdout.contains(">oh = F<")
  })
}

test "LF, CR LF and a bare CR each count as one line end in a message" with scenarios {
  (command, rules, line) = each(
    ("draw", "# mine\roh = F\rzz = F\r", 3),
    ("rescue", "# mine\r\n\roh = F # a stick\ree = F\n\rzz = F", 6),
  )
  with_tool(() => {
    write_file("mine", rules)
    result = run_command("{command} oh --rules mine")
    expect result.exit_code == 2 and result.stdout == ""
    expect result.stderr.starts_with("frost: mine, line {line}: 'zz' isn't one of")
  })
}

test "a rules file that isn't UTF-8 is refused with the line that's wrong" with scenarios {
  before = each(0..3)
  end = each("\n", "\r\n", "\r")
  with_tool(() => {
    latin_e: [u8] = [0xe9]
    write_file("mine", concat(["# é{end}".repeat(before), "oh = F # caf", latin_e, end, latin_e]))
    expect run_command("draw oh --rules mine") == CommandResult {
      exit_code: 2,
      stderr: "frost: mine, line {before + 1}: it isn't UTF-8 text\n",
    }
  })
}

const nineteen_branches = "[+50 30% F]".repeat(19)

test "a rule of 100 steps is drawn" with scenarios {
  with_tool(() => {
    write_file("mine", "oh = F {nineteen_branches} flip +3 90% self # F F F\n")
    expect run_command("draw oh --rules mine -o a.svg") == CommandResult {}
    expect read_file("a.svg") is some(svg) and svg.ends_with("</svg>\n")
  })
}

test "a longer rule is refused, even if it's cheap or its sound isn't spoken" with scenarios {
  (command, rules, line) = each(
    ("compare oh mm", "oh = F\nee = F {nineteen_branches} flip +3 ~2 90% self\n", 2),
    ("rescue oh", "oh = {"F ".repeat(101)}", 1),
    ("draw oh", "oh = F {"[~360 20% self] ".repeat(200)}[+60 self] [-60 self]\n", 1),
  )
  with_tool(() => {
    write_file("mine", rules)
    expect run_command("{command} --rules mine -o a.svg") == CommandResult {
      exit_code: 2,
      stderr: "frost: mine, line {line}: a rule may have 100 steps at most, counting each [ and ]\n",
    }

    expect read_file("a.svg") is none
  })
}
