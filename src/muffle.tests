import text_search
import ./typing { Apostrophe, Ending, EndingLetters, Gap, Keystroke, Sentence, TypedWord, typed }

fn muffled(sentence: Str) -> Text { hear(sentence).speech.text() }

expect muffled("I did it for science") == "I ih ih hor hiyeh"
expect muffled("Help, my tongue is stuck!") == "hehm mi uhng ih huhg"
expect muffled("Please bring warm water") == "mee mwihng worm worwer"

test "case, accents, punctuation and spacing make no difference" {
  expect muffled("  i DID it,\nfor… sciénce!") == muffled("I did it for science")
  expect muffled("don’t") == muffled("dont")
}

test "sounds that need a tongue are lost, so different words muffle alike" {
  expect muffled("I lit it for silence") == muffled("I lid in for silence")
  expect muffled("tin din lid knit") == "ih ih ih ih"
}

expect muffled("Yes, aaaaah, I'm going") == "yeh ah im gohwihng"
expect hear("i SAID, help").meant == ["i", "SAID", "help"]
expect hear("I'll ask Zoë").meant == ["I'll", "ask", "Zoë"]
expect hear("'4th' R2").meant == ["4th", "R", "2"]
expect hear("'…'").meant == ["mm"]
expect muffled("42") == muffled("forty two")

test "six number words aren't heard as they're spelled" {
  expect muffled("seven eleven hundred") == "hehheh ihyehheh huhweh"
  expect muffled("nineteen nineteenth ninety") == "iyee iyee iyee"
  expect muffled("7") == "hehheh"
}

expect muffled("eleventh 11th") == "ihyehheh ihyehheh"

test "the ordinal of a ten is that ten with yeh added" {
  (ten, ordinal) = each(
    (20, "twentieth"),
    (30, "thirtieth"),
    (40, "fortieth"),
    (50, "fiftieth"),
    (60, "sixtieth"),
    (70, "seventieth"),
    (80, "eightieth"),
    (90, "ninetieth"),
  )
  expect muffled(each("{ten}th", ordinal)) == muffled("{ten}") + "yeh"
}

test "whimpers and words with nothing to pronounce still make a sound" {
  expect muffled(each("", " ", "...", "🥶", "mmm")) == "m"
  expect muffled(each("nnn", "t", "мороз")) == "uh"
  expect muffled("shh") == "h"
}

test "any text can be heard, word for word" (sentence: Text) {
  remark = hear(sentence)
  expect remark.sources.size == remark.speech.words.size
  expect remark.sources.is_sorted() and Set.of(remark.sources).size == remark.meant.size
  expect remark.speech.spoken.size > 0
}

test "the words that were meant are exactly those that were typed" (sentence: Sentence) {
  expect hear(typed(sentence)).meant == sentence.map(placed => placed.word.text())
}

test "each muffled word is traced to the typed word that makes that sound" (sentence: Sentence) {
  remark = hear(typed(sentence))
  for index, word in remark.speech.words {
    expect hear(remark.meant[remark.sources[index]]).speech.words.has(word)
  }
}

test "a word that's heard as several grunts is still meant whole" {
  remark = hear("नमस्ते Tim")
  expect remark.speech.text() == "uh uh ihm"
  expect remark.meant == ["नमस्ते", "Tim"] and remark.sources == [0, 0, 1]
}

fn expect_silent(word: Str, endings: [Ending]) {
  contraction = word + endings.map(ending => ending.text()).join("")
  expect hear("Oh, '{contraction}' too").speech == hear("Oh, '{word}' too").speech
  expect hear(contraction).speech == hear(word).speech
}

test "any word muffles the same with 'll, 'd, 've or 's" (word: TypedWord, endings: List<Ending>) {
  expect_silent(word.text(), endings)
}

test "irregular words and numbers muffle the same with those endings" (endings: List<Ending>) {
  for word in ["I", "who", "What", "there", "shouldn't", "we're", "80", "MP3"] {
    expect_silent(word, endings)
  }
}

test "you're, they're and we're muffle as your, there and weer" {
  (pronoun, alike) = each(("you", "your"), ("They", "there"), ("WE", "weer"))
  expect muffled("'{pronoun}{each(Apostrophe.all).text}{each("re", "RE")}'") == muffled(alike)
}

fn straightened(text: Str) -> Text {
  var straight = copy text
  for shape in Apostrophe.all { straight = straight.replace(shape.text, "'") }
  straight
}

test "no other apostrophe makes a difference" (word: TypedWord, shape: Apostrophe) {
  for ending in ["m", "t", "re", "l", "all", "clock", "st", "dn", "very"] {
    text = "{word.text()}{shape.text}{ending}"
    expect muffled(text) == muffled(text_search.fold(straightened(text)).replace("'", ""))
  }
}

type Piece = apostrophe | letter(Keystroke) | ending(EndingLetters) | digit | accent | gap(Gap)

test "an apostrophe's shape makes no difference, wherever it stands" (
  pieces: List<Piece>,
  shapes: [Apostrophe; 3],
) {
  var sentence = ""
  for at, piece in pieces {
    sentence.add(match piece {
      :apostrophe => shapes[at % 3].text
      :letter(keystroke) => keystroke.text()
      :ending(letters) => letters.name
      :digit => "8"
      :accent => "\u{301}"
      :gap(gap) => gap.text
    })
  }

  (remark, straight) = (hear(sentence), hear(straightened(sentence)))
  expect remark.speech == straight.speech and remark.sources == straight.sources
  expect remark.meant.map(word => straightened(word)) == straight.meant
}

test "a number has silent endings, but an abbreviation's full stop ends its word" {
  mark = each(Apostrophe.all).text
  expect muffled("80{mark}s") == muffled("80")
  expect hear("Jr.{mark}s").meant == ["Jr", "s"]
}

// The first two are ´ and ` in Unicode's normal forms, and the third is a wide `.
expect hear("don{each("\u{1ffd}", "\u{1fef}", "\u{ff40}")}t").meant == ["don", "t"]

expect muffled("'s 'd, 'll-'ve") == muffled("s d ll ve")
expect muffled("i'd\u{200c}l'm") == muffled("id lm")  // This 'd isn't at the end of its word.

test "a digit of any script is read by its name, and quoted as it was typed" {
  digit = each("੩", "௩", "៣", "𝟑")
  expect muffled(digit) == muffled("three") and hear(digit).meant == [digit]
}

test "a letter muffles the same whether or not its accent is a character of its own" {
  (composed, apart) = each(("がんばれ", "か\u{3099}んは\u{3099}れ"), ("\u{95b}रा", "ज\u{93c}रा"))
  expect muffled(composed) == muffled(apart)
}

test "an empty remark's whimper takes no entry, but a typed one does" {
  list = WordList.parse("mm = oh")
  expect hear(each("", "…"), list).speech.text() == "m" and hear("mm", list).speech.text() == "oh"
}

test "an entry outranks a built-in pronunciation" {
  word = each("tongue", "you're", "seven", "7", "he'll", "नमस्ते")
  expect hear(word, WordList.parse("{word} = ma")).speech.text() == "mah"
}

// Each has what's written out for it under the test's list, where @ is the drawn respelling.
table Phrase | typed: Str | written: Str {
  listed     | "PC"       | "@"
  ending     | "pc’d've"  | "@"
  chained    | "tea"      | "PC one"
  longer     | "PCs"      | "PCs"
  number     | "1,200"    | "twelve hundred"
  within     | "101"      | "@ hundred and @"
  ordinal    | "22nd's"   | "twenty second"
}

type Phrases = List<Phrase> where it.size > 0

test "a remark is heard as it would be with no list, and its numbers and listed words written out" (
  phrases: Phrases,
  respelling: Sentence,
) {
  right = typed(respelling).replace("\n", " ")
  list = WordList.parse("PC = {right}\ntea = PC 1\n1200 = 12 hundred\none = {right}")
  remark = hear(phrases.map(phrase => phrase.typed).join(" "), list)
  expect remark.speech
    == hear(phrases.map(phrase => phrase.written.replace("@", right)).join(" ")).speech
  expect remark.meant == phrases.map(phrase => copy phrase.typed)
}
