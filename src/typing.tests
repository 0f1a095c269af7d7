// Words and sentences as people type them, for tests to draw. Each is built from known parts, so a
// test can tell what was meant without reading the text back.

// Every shape of apostrophe that's accepted.
pub table Apostrophe | text: Str {
  straight           | "'"
  curly              | "’"
  opening            | "‘"
  modifier           | "ʼ"
  turned             | "ʻ"
  prime              | "′"
  full_width         | "＇"
  acute              | "´"
  backtick           | "`"
}

// The two texts of a row differ only in case or accents.
pub table Letter | plain: Str | fancy: Str {
  a              | "a"        | "Å"
  d              | "d"        | "D"
  e              | "e"        | "e\u{308}"
  h              | "h"        | "H"
  i              | "i"        | "İ"
  l              | "l"        | "Ł"
  m              | "m"        | "M"
  o              | "o"        | "ộ"
  s              | "s"        | "S"
  double_s       | "ß"        | "SS"
  cyrillic       | "й"        | "И\u{306}"
  georgian       | "ⴀ"        | "Ⴀ"
  hindi          | "कि"       | "कि"
}

pub data Keystroke { letter: Letter, is_fancy: Bool }

pub fn Keystroke.text(self) -> Str {
  if @is_fancy { @letter.fancy } else { @letter.plain }
}

// What may stand between two letters of one word.
pub type Joint = tight | apostrophe(Apostrophe) | soft_hyphen | non_joiner

pub data TypedWord { first: Keystroke, rest: List<(Joint, Keystroke)> }

pub fn TypedWord.text(self) -> Text {
  var text = copy @first.text()
  for (joint, keystroke) in @rest {
    match joint {
      :tight => {}
      :apostrophe(shape) => text.add(shape.text)
      :soft_hyphen => text.add("\u{ad}")
      :non_joiner => text.add("\u{200c}")
    }

    text.add(keystroke.text())
  }

  text
}

pub table Gap | text: Str {
  space       | " "
  comma       | ", "
  hyphen      | "-"
  dash        | "—"
  brackets    | ") ("
  new_line    | "!\n"
  emoji       | "❤\u{fe0f}"
  zero_width  | "\u{200b}"
  direction   | "\u{202c} \u{202a}"
}

// A word in a sentence, perhaps in single quotation marks, and what parts it from the next.
pub data Placed { opening: Apostrophe?, word: TypedWord, closing: Apostrophe?, gap: Gap }

pub type Sentence = List<Placed> where it.size > 0

pub fn typed(sentence: Sentence) -> Text {
  sentence
    .map(placed => {
      opening = placed.opening?.text else ""
      closing = placed.closing?.text else ""
      "{opening}{placed.word.text()}{closing}{placed.gap.text}"
    })
    .join("")
}

pub data Ending { shape: Apostrophe, letters: EndingLetters, is_capital: Bool }
pub type EndingLetters = ll | d | ve | s

pub fn Ending.text(self) -> Text {
  @shape.text + if @is_capital { @letters.name.upper_ascii() } else { copy @letters.name }
}
