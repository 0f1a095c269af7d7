// Finds the words and numbers in a sentence, as they were typed.
import text_search
import unicode
import ./english
import ./numbers

// `typed` is for quoting. `parts` are for pronouncing, so they have no capitals, accents or silent
// endings. A number's are the words that it's read as. A word has several only if something breaks
// it up, as a Hindi vowel sign does.
pub data TypedWord { typed: Text, parts: List<Text>, is_number: Bool = false }

type Role =
  | letter
  | mark    // belongs to the letter before it, as an accent does
  | joiner  // belongs to a word only between its letters, as an apostrophe does
  | digit
  | gap

const ordinal_letters = ["st", "nd", "rd", "th"]
const zero_width_space = '\u{200b}'

// Takes off capitals and accents, and gives every shape of apostrophe its ASCII form.
fn folded(text: Str) -> Text { text_search.fold(text.replace("´", "'").replace("`", "'")) }

fn role_of(char: Char) -> Role {
  if unicode.is_digit(char) { return :digit }

  plain = folded("{char}").chars.first() else char
  if plain == '\'' { return :joiner }
  if unicode.is_letter(plain) { return :letter }
  match unicode.category(plain) {
    :nonspacing_mark | :spacing_mark | :enclosing_mark => :mark
    :format if plain != zero_width_space => :joiner
    else => :gap
  }
}

// Leaves off the punctuation around each word. A number is one word.
pub fn words_of(sentence: Str) -> List<TypedWord> {
  var words = List<TypedWord>(), rest = sentence
  while rest.chars.first() is some(char) {
    used = match role_of(char) {
      :letter => add_word(edit words, rest)
      :digit => add_numbers(edit words, rest)
      :mark | :joiner | :gap => char.utf8_size()
    }

    rest = rest[used..]
  }

  words
}

// Adds the word that `text` starts with, and returns its size in bytes.
fn add_word(edit words: List<TypedWord>, text: Str) -> Int {
  typed = leading_letters(text)
  parts = parts_of(typed)
  if not parts.is_empty() { words.push(TypedWord { typed, parts }) }
  typed.size
}

// The start of `text`, as far as the last letter before a digit or a gap, with that letter's marks.
fn leading_letters(text: Str) -> Str {
  var end = 0
  for (at, char) in unicode.char_indices(text) {
    match role_of(char) {
      :letter => end = at + char.utf8_size()
      :mark => if end == at { end += char.utf8_size() }
      :joiner => {}
      :digit | :gap => break
    }
  }

  text[..end]
}

// Adds the numbers in the run of digits and commas that `text` starts with, and returns their size
// in bytes, with any letters that belong to the last.
fn add_numbers(edit words: List<TypedWord>, text: Str) -> Int {
  run = leading_digits(text)
  groups = run.split(',').list()
  marks_thousands =
    groups[0].char_count() <= 3 and groups[1..].all(group => group.char_count() == 3)
  numerals: List<Str> = if marks_thousands { [run] } else { groups }
  for numeral in numerals[..numerals.size - 1] { words.push(number_of(numeral, "")) }

  letters = leading_letters(text[run.size..])
  suffix = if is_ordinal(letters) or parts_of(letters).is_empty() { letters } else { "" }
  words.push(number_of(numerals[numerals.size - 1], suffix))
  run.size + suffix.size
}

// The digits that `text` starts with, and each comma that has a digit on both sides.
fn leading_digits(text: Str) -> Str {
  var end = 0
  for (at, char) in unicode.char_indices(text) {
    if unicode.is_digit(char) {
      end = at + char.utf8_size()
    } else if char != ',' or at != end {
      break
    }
  }

  text[..end]
}

fn is_ordinal(suffix: Str) -> Bool { ordinal_letters.has(english.stem(folded(suffix))) }

fn number_of(numeral: Str, suffix: Str) -> TypedWord {
  digits = digits_in(numeral)
  parts = if is_ordinal(suffix) { numbers.ordinal(digits) } else { numbers.cardinal(digits) }
  TypedWord { typed: numeral + suffix, parts, is_number: true }
}

fn digits_in(numeral: Str) -> List<numbers.Digit> {
  numeral.char_list().filter_map(unicode.digit_value).map(value => numbers.Digit(value))
}

fn parts_of(typed: Str) -> List<Text> {
  letters = english.uncontracted(folded(unicode.nfc(typed)))
  unicode
    .split_where(letters, char => not unicode.is_letter(char))
    .filter(part => not part.is_empty())
    .map(part => copy part)
}

// Words that differ only in case, accents, the shape of an apostrophe, or a number's commas and
// script have the same key.
pub fn key(typed: Str) -> Text {
  numeral = leading_digits(typed)

  // `folded` alone misses the digits of some scripts, and the capitals of some alphabets.
  digits_in(numeral).map(digit => "{digit}").join("")
    + folded(unicode.nfd(unicode.fold_full(typed[numeral.size..])))
}
