import ./frost { grow }
import ./grammar { Grammar }
import ./muffle
import ./typing { Apostrophe, Keystroke, Sentence, TypedWord, typed }
import ./word_list { WordList }

fn notes_on(sentence: Str, rules: Str = "", words: Str = "") -> Text {
  remark = muffle.hear(sentence, WordList.parse(words))
  findings(remark, grow(remark.speech, Grammar.rewritten(rules), 1)).join("\n")
}

test "the notes report what was said" {
  notes = notes_on("I did it for science")
  expect notes.contains("attempted 5 words and achieved 9 sounds, in 3 breaths.")
  expect notes.contains("“ih” is made to serve for both “did” and “it”.")
  expect not notes.contains("left no mark")
}

expect notes_on("mm").contains("The most prolific sound is “m”. Hexagonal")
expect not notes_on("no no").contains("made to serve")
expect notes_on("mm", "m =").contains("Nothing grew.")
expect notes_on("hello mmm", "m =").contains("1 breath left no mark")

expect notes_on("नमस्ते Tim").contains("attempted 2 words and achieved 4 sounds")

test "the words that were attempted are those that were typed" (sentence: Sentence) {
  barren = Sound.all.map(sound => "{sound.spelling} =").join("\n")
  expect notes_on(typed(sentence), barren).contains("attempted {sentence.size.with_commas()} word")
}

const my_words = "PC = pee see\none = wan\nmm = mm"

test "each typed word that used an entry is counted once" {
  (sentence, count) =
    each(("my PC", "1 word"), ("101", "1 word"), ("mm", "1 word"), ("PC, pc's, 21, 22", "3 words"))
  expect notes_on(sentence, words: my_words)
    .contains("\nThe subject's own pronunciation was accepted for {count}.\n")
}

expect not notes_on(each("", "PCs 22"), words: my_words).contains("pronunciation")

expect notes_on("wan one", words: my_words)
  .contains("“wa” is made to serve for both “wan” and “one”")

fn ambiguity_in(sentence: Str) -> Text? { ambiguity(muffle.hear(sentence)) }

test "two words that came out the same are quoted as they were typed" {
  expect ambiguity_in("Its, it's") is some(note) and note.contains("both “Its” and “it's”.")
  expect ambiguity_in("'Don't,' 'No!'") is some(note) and note.contains("both “Don't” and “No”.")
}

expect ambiguity_in("No, no") is none

test "a word that comes out as several is compared and quoted whole" {
  expect ambiguity_in("नमस्ते мороз") is none
  expect ambiguity_in("नमस्ते мороз किक") is some(note)
    and note.starts_with("“uh uh” is made to serve for both “नमस्ते” and “किक”.")
}

test "numbers came out the same only if all their words did, and they're different numbers" {
  expect ambiguity_in(each("21, 22", "21, 1", "1200, 1,200", "1200 ௧,௨௦௦", "4th 4TH")) is none
  expect ambiguity_in("2, two") is some(note) and note.contains("both “2” and “two”.")
}

test "all that the longest number came out as is quoted" {
  heard = muffle.hear("777,777,777").speech.text()
  expect ambiguity_in("777,777,777 777777777th") is some(note)
    and note.starts_with("“{heard}” is made to serve for both “777,777,777” and “777777777th”.")
}

expect notes_on("1,200 4th").contains("attempted 2 words and achieved 13 sounds, in 5 breaths")

test "what came out is cut short if it's a long word, or a great many" {
  (word, quote) =
    each(("ma".repeat(20), "ma".repeat(11) + "m"), ("का".repeat(50), "uh ".repeat(39) + "uh"))
  expect ambiguity_in("{word} {word}'s") is some(note) and note.starts_with("“{quote}…” is made")
}

fn other_case(keystroke: Keystroke) -> Keystroke {
  Keystroke { ..keystroke, is_fancy: not keystroke.is_fancy }
}

test "case, accents and the apostrophe's shape don't make another word" (
  word: TypedWord,
  shape: Apostrophe,
) {
  retyped = TypedWord {
    first: other_case(word.first),
    rest: word.rest.map(((joint, keystroke)) => {
      (if joint is :apostrophe(_) { :apostrophe(shape) } else { joint }, other_case(keystroke))
    }),
  }

  expect ambiguity_in("{word.text()}, '{retyped.text()}'") is none
}

test "an apostrophe makes another word" (first: Keystroke, shape: Apostrophe) {
  (one, other) = ("{first.text()}m", "{first.text()}{shape.text}m")
  expect ambiguity_in("{one} {other}") is some(note) and note.contains("“{one}” and “{other}”")
}
