import server/scenarios { run_command, write_file }
import ./losses { Loss }
import ./main { with_tool }
import ./reading { wording_in }

fn notes_on(typed: Str, loss: Loss) -> Text {
  method(Thaw { standing: [], melted: [] }, [MeantWord { typed, loss }]).join("\n")
}

test "a loss of one twig is in the singular" {
  expect notes_on("oh", Loss { grown: 1, melted: 1 }).contains("“oh”, at 1 of its 1 twig. ")
}

test "the heaviest loss is cut short as a callout's word is" {
  expect notes_on("Shouldn't've", Loss { grown: 9, melted: 2 }).contains("“Shouldn't…”")
}

test "the heaviest loss is a word as it was typed" with scenarios {
  (sentence, loss) = each(
    (
      "Please tell mum that I will be late for tea because of the gate",
      "“Please”, at 3,067 of its 19,693",
    ),
    ("Siobhan’s laughing", "“Siobhan’s”, at 4,120 of its 35,535"),
    ("", "“mm”, at 5,347 of its 44,827"),
  )
  with_tool(() => {
    write_file("mine", "Siobhan = shivawn\n")
    printed = run_command("rescue '{sentence}' --words mine").stdout
    expect wording_in(printed)
      .contains("4. The heaviest loss is {loss} twigs. It is not expected to be missed. 5.")
  })
}
