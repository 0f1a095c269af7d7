import ./losses { Loss }

fn notes_on(typed: Str, loss: Loss) -> Text {
  method(Thaw { standing: [], melted: [] }, [MeantWord { typed, loss }]).join("\n")
}

test "a loss of one twig is in the singular" {
  expect notes_on("oh", Loss { grown: 1, melted: 1 }).contains("“oh”, at 1 of its 1 twig. ")
}

test "the heaviest loss is cut short as a callout's word is" {
  expect notes_on("Shouldn't've", Loss { grown: 9, melted: 2 }).contains("“Shouldn't…”")
}
