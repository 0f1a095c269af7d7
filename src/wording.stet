// Finds the words in a sentence, as they were typed.
import text_search
import unicode
import ./english

// `typed` is for quoting. `parts` are for pronouncing, so they have no capitals, accents or silent
// endings. There are several only if something breaks the word up, as a Hindi vowel sign does.
pub data TypedWord { typed: Text, parts: List<Text> }

type Role =
  | letter
  | mark    // belongs to the letter before it, as an accent does
  | joiner  // belongs to a word only between its letters, as an apostrophe does
  | digit(name: Text)
  | gap

const digit_names = ["zero", "one", "two", "three", "four", "five", "six", "seven", "eight", "nine"]
const zero_width_space = '\u{200b}'

// Takes off capitals and accents, and gives every shape of apostrophe its ASCII form.
fn folded(text: Str) -> Text { text_search.fold(text.replace("´", "'").replace("`", "'")) }

fn role_of(char: Char) -> Role {
  if unicode.digit_value(char) is some(digit) { return :digit(digit_names[digit]) }

  plain = folded("{char}").chars.first() else char
  if plain == '\'' { return :joiner }
  if unicode.is_letter(plain) { return :letter }
  match unicode.category(plain) {
    :nonspacing_mark | :spacing_mark | :enclosing_mark => :mark
    :format if plain != zero_width_space => :joiner
    else => :gap
  }
}

// Leaves off the punctuation around each word. Each digit is a word, and is given by its name.
pub fn words_of(sentence: Str) -> List<TypedWord> {
  var words = List<TypedWord>(), start: Size? = none, end = 0, digit_end: Size? = none

  // The added space ends the last word.
  for (at, char) in unicode.char_indices("{sentence} ") {
    role = role_of(char)
    next = at + char.utf8_size()
    match role {
      :letter => {
        start = start else at
        end = next
      }
      :mark => if end == at { end = next }
      :joiner => {}
      :digit(_) | :gap => {
        if start.take() is some(first) {
          // An apostrophe after a digit opens no quotation, so in "80's" it begins an ending.
          parts = parts_of(sentence[(digit_end else first)..end])
          if not parts.is_empty() { words.push(TypedWord { typed: sentence[first..end], parts }) }
        }

        digit_end = if role is :digit(_) { next } else { none }
      }
    }

    if role is :digit(name) { words.push(TypedWord { typed: name, parts: [name] }) }
  }

  words
}

fn parts_of(typed: Str) -> List<Text> {
  letters = english.uncontracted(folded(unicode.nfc(typed)))
  unicode
    .split_where(letters, char => not unicode.is_letter(char))
    .filter(part => not part.is_empty())
    .map(part => copy part)
}

// Words that differ only in case, accents or the shape of an apostrophe have the same key.
pub fn key(typed: Str) -> Text {
  // `folded` alone misses the capitals of some alphabets.
  folded(unicode.nfd(unicode.fold_full(typed)))
}
