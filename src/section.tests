import ./frost { grow }
import ./grammar { Grammar }
import ./muffle

test "each word is charged with its own melted twigs" {
  frost = grow(muffle.hear("oh see").speech, Grammar.standard(), 1)
  ferns = frost.twigs().filter(twig => frost.sound_of(twig) == :oh)
  expect losses(frost, ferns) == [
    Loss { text: "oh", grown: ferns.size, melted: ferns.size },
    Loss { text: "hee", grown: frost.twigs().size - ferns.size, melted: 0 },
  ]
}

test "the end of a long speech is counted under an ellipsis" {
  frost = grow(muffle.hear("oh no ".repeat(40)).speech, Grammar.standard(), 1)
  columns = columns_of(losses(frost, frost.twigs()))
  expect columns.size == 22 and columns[21].text == "…"
  expect columns.sum(column => column.melted) == frost.twigs().size
}

test "the heaviest loss may be a word under the ellipsis" {
  frost = grow(muffle.hear("oh no ".repeat(40) + "see").speech, Grammar.standard(), 1)
  last_word = frost.twigs().filter(twig => frost.sound_of(twig) != :oh)
  expect heaviest(losses(frost, last_word))
    == Loss { text: "hee", grown: last_word.size, melted: last_word.size }
}
