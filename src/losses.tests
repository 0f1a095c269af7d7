import ./frost { grow }
import ./grammar { Grammar }
import ./muffle
import ./word_list { WordList }

test "each word is charged with its own melted twigs" {
  frost = grow(muffle.hear("oh see").speech, Grammar.standard(), 1)
  ferns = frost.twigs().filter(twig => frost.sound_of(twig) == :oh)
  expect by_muffled_word(frost, ferns) == [
    MuffledWord { spelling: "oh", loss: Loss { grown: ferns.size, melted: ferns.size } },
    MuffledWord { spelling: "hee", loss: Loss { grown: frost.twigs().size - ferns.size } },
  ]
}

test "the heaviest loss may be a word under the section's ellipsis" {
  remark = muffle.hear("oh no ".repeat(40) + "see")
  frost = grow(remark.speech, Grammar.standard(), 1)
  last_word = frost.twigs().filter(twig => frost.sound_of(twig) != :oh)
  expect heaviest(by_meant_word(remark, frost, last_word))
    == MeantWord { typed: "see", loss: Loss { grown: last_word.size, melted: last_word.size } }
}

test "a typed word is charged with the twigs of all that it came out as, at one place" {
  remark = muffle.hear("PC, Oh! oh", WordList.parse("PC = pee sigh"))
  frost = grow(remark.speech, Grammar.standard(), 1)
  melted = frost.twigs().filter(twig => frost.sound_of(twig) != :m)
  [pee, sigh, first, second] =
    by_muffled_word(frost, melted).map(word => word.loss) else panic("four words are heard")
  both = Loss { grown: pee.grown + sigh.grown, melted: pee.melted + sigh.melted }
  expect by_meant_word(remark, frost, melted) == [
    MeantWord { typed: "PC", loss: both },
    MeantWord { typed: "Oh", loss: first },
    MeantWord { typed: "oh", loss: second },
  ]
}
