test "a loss of one twig is in the singular" {
  steps = method(Thaw { standing: [], melted: [] }, [Loss { text: "oh", grown: 1, melted: 1 }])
  expect steps.any(step => step.contains("“oh”, at 1 of its 1 twig. "))
}
