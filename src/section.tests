import ./frost { grow }
import ./grammar { Grammar }
import ./muffle
import ./word_list { WordList }

test "each word is charged with its own melted twigs" {
  frost = grow(muffle.hear("oh see").speech, Grammar.standard(), 1)
  ferns = frost.twigs().filter(twig => frost.sound_of(twig) == :oh)
  expect losses(frost, ferns) == [
    Loss { text: "oh", grown: ferns.size, melted: ferns.size },
    Loss { text: "hee", grown: frost.twigs().size - ferns.size, melted: 0 },
  ]
}

test "the end of a long speech is counted under an ellipsis" {
  frost = grow(muffle.hear("oh no ".repeat(40)).speech, Grammar.standard(), 1)
  columns = columns_of(losses(frost, frost.twigs()))
  expect columns.size == 22 and columns[21].text == "…"
  expect columns.sum(column => column.melted) == frost.twigs().size
}

test "the heaviest loss may be a word under the ellipsis" {
  frost = grow(muffle.hear("oh no ".repeat(40) + "see").speech, Grammar.standard(), 1)
  last_word = frost.twigs().filter(twig => frost.sound_of(twig) != :oh)
  expect heaviest(losses(frost, last_word))
    == Loss { text: "hee", grown: last_word.size, melted: last_word.size }
}

test "a typed word is charged with the twigs of all that it came out as, at one place" {
  remark = muffle.hear("PC, Oh! oh", WordList.parse("PC = pee sigh"))
  frost = grow(remark.speech, Grammar.standard(), 1)
  melted = frost.twigs().filter(twig => frost.sound_of(twig) != :m)
  [pee, sigh, first, second] = losses(frost, melted) else panic("four words are heard")
  expect typed_losses(remark, frost, melted) == [
    Loss { text: "PC", grown: pee.grown + sigh.grown, melted: pee.melted + sigh.melted },
    Loss { ..first, text: "Oh" },
    Loss { ..second, text: "oh" },
  ]
}

// The typed words of a sentence's section, with a space between them.
fn quoted_in(sentence: Str) -> Text {
  remark = muffle.hear(sentence)
  words = remark.speech.words.map(word => Loss { text: spell(word) })
  lines = typed_words(remark, words, spot(1310.0, 294.0)).text().split_text("</text>").list()
  lines.filter_map(line => line.cut('>').1.map(word => copy word)).join(" ")
}

test "a word that comes out as several is lettered once, and a repeated one each time" {
  expect quoted_in("21 no no नमस्ते") == "“21” “no” “no” “नमस्ते”"
}

test "the ellipsis gets no word, though it may take the end of one" {
  expect quoted_in("oh ".repeat(21) + "see") == "“oh” ".repeat(21).trim()
  expect quoted_in("oh ".repeat(21)) == "“oh” ".repeat(21).trim()
  expect quoted_in("oh ".repeat(19) + "42 see") == "“oh” ".repeat(19) + "“42”"
}

test "a word is cut as a callout's is, and shorter only if a neighbour needs the room" {
  expect quoted_in("extraordinarily") == "“extraordi…”"
  expect quoted_in("knoll’s I ".repeat(20)).starts_with("“knoll’s” “I” “knoll’s”")
  expect quoted_in("knoll’s ".repeat(30)).starts_with("“knol…” “knol…”")
}
