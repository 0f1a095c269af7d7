import ./typing { Sentence, typed }

fn muffled(sentence: Str) -> Text { hear(sentence).speech.text() }

expect muffled("I did it for science") == "I ih ih hor hiyeh"
expect muffled("Help, my tongue is stuck!") == "hehm mi uhng ih huhg"
expect muffled("Please bring warm water") == "mee mwihng worm worwer"

test "case, accents, punctuation and spacing make no difference" {
  expect muffled("  i DID it,\nfor… sciénce!") == muffled("I did it for science")
  expect muffled("don’t") == muffled("dont")
}

test "sounds that need a tongue are lost, so different words muffle alike" {
  expect muffled("I lit it for silence") == muffled("I lid in for silence")
  expect muffled("tin din lid knit") == "ih ih ih ih"
}

expect muffled("Yes, aaaaah, I'm going") == "yeh ah im gohwihng"
expect hear("i SAID, help").meant == ["I", "said", "help"]
expect hear("I'll ask Zoë").meant == ["I'll", "ask", "Zoë"]
expect muffled("42") == muffled("four two")

test "whimpers and words with nothing to pronounce still make a sound" {
  expect muffled(each("", " ", "...", "🥶", "mmm")) == "m"
  expect muffled(each("nnn", "t", "мороз")) == "uh"
  expect muffled("shh") == "h"
}

test "any text can be heard, word for word" (sentence: Text) {
  remark = hear(sentence)
  expect remark.meant.size == remark.speech.words.size
  expect remark.speech.spoken.size > 0
}

test "the words that were meant are exactly those that were typed" (sentence: Sentence) {
  expect hear(typed(sentence)).meant == sentence.map(placed => placed.word.text())
}
