import ./frost { grow }
import ./grammar { Grammar }
import ./muffle

test "each word is charged with its own melted twigs" {
  frost = grow(muffle.hear("oh see").speech, Grammar.standard(), 1)
  ferns = frost.twigs().filter(twig => frost.sound_of(twig) == :oh)
  expect losses(frost, ferns) == [
    Loss { text: "oh", grown: ferns.size, melted: ferns.size },
    Loss { text: "hee", grown: frost.twigs().size - ferns.size, melted: 0 },
  ]
}

test "the end of a long speech is counted under an ellipsis" {
  frost = grow(muffle.hear("oh no ".repeat(40)).speech, Grammar.standard(), 1)
  columns = losses(frost, frost.twigs())
  expect columns.size == 22 and columns[21].text == "…"
  expect columns.sum(column => column.melted) == frost.twigs().size
}
