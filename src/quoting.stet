// How a sheet puts words in quotation marks, and where it cuts them short.
import unicode

// Callouts and the section letter a typed word at this size.
pub const word_size = 12.0
pub const word_letters = 10

// A typed word, as the callouts, the section and the heaviest loss all quote it.
pub fn word(typed: Str) -> Text { "“{unicode.truncate(typed, word_letters)}”" }

// One or more words in the inspector's notes, which have room for the longest number that's read
// in words.
pub fn phrase(text: Str) -> Text {
  words = text.words().map(whole => unicode.truncate(whole, 24))
  "“{unicode.truncate(words.join(" "), 120)}”"
}
