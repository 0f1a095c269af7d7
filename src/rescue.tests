test "a loss of one twig is in the singular" {
  steps = method(Thaw { standing: [], melted: [] }, [Loss { text: "oh", grown: 1, melted: 1 }])
  expect steps.any(step => step.contains("“oh”, at 1 of its 1 twig. "))
}

test "the heaviest loss is cut short as a callout's word is" {
  loss = Loss { text: "Shouldn't've", grown: 9, melted: 2 }
  expect method(Thaw { standing: [], melted: [] }, [loss])
    .any(step => step.contains("“Shouldn't…”"))
}
