// Finds the words in a sentence, as they were typed.
import text_search
import unicode

// `typed` is for quoting, and `parts` are for pronouncing. They're in lower case, without accents.
// A word has several parts only if something in it breaks the voice, as a Hindi vowel sign does.
pub data TypedWord { typed: Text, parts: List<Text> }

type Role =
  | letter
  | mark    // belongs to the letter before it, as an accent does
  | joiner  // belongs to a word only between its letters, as an apostrophe does
  | digit(name: Text)
  | gap

const digit_names = ["zero", "one", "two", "three", "four", "five", "six", "seven", "eight", "nine"]
const zero_width_space = '\u{200b}'

fn role_of(char: Char) -> Role {
  // Folding gives every shape of apostrophe, and the digits of most scripts, their ASCII form.
  plain = text_search.fold("{char}").chars.first() else char
  if plain.to_digit(10) is some(digit) { return :digit(digit_names[digit]) }
  if plain == '\'' { return :joiner }
  if unicode.is_letter(plain) { return :letter }
  match unicode.category(plain) {
    :nonspacing_mark | :spacing_mark | :enclosing_mark => :mark
    :format if plain != zero_width_space => :joiner
    else => :gap
  }
}

// Leaves off the punctuation around each word. Each digit is a word, and is given by its name.
pub fn words_of(sentence: Str) -> List<TypedWord> {
  var words = List<TypedWord>(), start: Size? = none, end = 0

  // The added space ends the last word.
  for (at, char) in unicode.char_indices("{sentence} ") {
    role = role_of(char)
    match role {
      :letter => {
        start = start else at
        end = at + char.utf8_size()
      }
      :mark => if end == at { end = at + char.utf8_size() }
      :joiner => {}
      :digit(_) | :gap => if start.take() is some(first) {
        typed = sentence[first..end]
        words.push(TypedWord { typed, parts: parts_of(typed) })
      }
    }

    if role is :digit(name) { words.push(TypedWord { typed: name, parts: [name] }) }
  }

  words.retain(word => not word.parts.is_empty())
  words
}

fn parts_of(typed: Str) -> List<Text> {
  letters = text_search.fold(typed).replace("'", "")
  unicode
    .split_where(letters, char => not unicode.is_letter(char))
    .filter(part => not part.is_empty())
    .map(part => copy part)
}

// Words that differ only in case, accents or the shape of an apostrophe have the same key.
pub fn key(typed: Str) -> Text {
  // `text_search.fold` alone misses the capitals of some alphabets.
  text_search.fold(unicode.nfd(unicode.fold_full(typed)))
}
