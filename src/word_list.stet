// The user's own pronunciations, each of which respells one word or number.
import ./english
import ./lines
import ./wording { TypedWord }

// Has the parts of each respelling, by the key of the word that it's for.
pub type WordList { entries: Map<Text, List<Text>> }
  // No entry can silence a word.
  claim every _, parts in @entries { parts.size > 0 }

pub const empty = WordList { entries: Map() }

pub type Problem = not_one_equals_sign | not_one_word | no_respelling | second_entry(Text)

Problem is Shown {
  fn text(self) -> Text {
    match self {
      :not_one_equals_sign => "expected a word, one = and how it's said"
      :not_one_word => "expected just one word or number before the ="
      :no_respelling => "expected a word or number after the ="
      :second_entry(word) => "'{word}' already has an entry"
    }
  }
}

pub fn WordList.parse(file: [u8]) -> WordList {
  var list = copy empty
  lines.read_each(file, :in_order, line => list.add_line(line))
  list
}

fn WordList.add_line(edit self, line: Str) {
  // A line that's accepted adds an entry, and no line changes an earlier one.
  claim if succeeds { @entries.size == old @entries.size + 1 }
  claim every listed, earlier in old @entries { @entries.get(listed) == earlier }

  [left, right] = line.split('=').list() else fail Problem.not_one_equals_sign
  [word] = wording.words_of(left) else fail Problem.not_one_word
  parts = wording.words_of(right).flat_map(said => said.parts)
  if parts.is_empty() { fail Problem.no_respelling }

  key = wording.key(word.typed)
  if @entries.has(key) { fail Problem.second_entry(word.typed) }
  @entries[key] = parts
}

// The parts to pronounce in place of the word's own, or none if it uses no entry.
pub fn WordList.respelling(self, word: TypedWord) -> List<Text>? {
  // A word's own entry outranks any other.
  claim if @entries.get(wording.key(word.typed)) is some(own) { result == own }

  if @entry_for(wording.key(word.typed)) is some(parts) { return parts }

  // A number's parts are whole words, and each is its own key.
  if not word.is_number or not word.parts.any(part => @entries.has(part)) { return none }
  word.parts.flat_map(part => @entry_for(part) else [part])
}

fn WordList.entry_for(self, key: Str) -> List<Text>? {
  var stem = key
  loop {
    if @entries.get(stem) is some(parts) { return parts }
    stem = try english.without_ending(stem)
  }
}
