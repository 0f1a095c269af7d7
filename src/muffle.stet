// What becomes of a sentence when the tongue is otherwise engaged.
import unicode
import ./english { Phone }
import ./sounds { Sound, Speech, Word }
import ./word_list { WordList }
import ./wording

// `meant` has the words as they were typed. For each word of `speech`, `sources` has the position
// in `meant` of the word that it came from. `respelled` counts the typed words that used an entry
// of the word list.
pub data Remark {
  sentence: Text,
  meant: List<Text>,
  sources: List<Size>,
  respelled: Size,
  speech: Speech,
}

// The typed word that the sound at `position` in the speech came from.
pub fn Remark.word_behind(self, position: Size) -> Str {
  @meant[@sources[@speech.spoken[position].word]]
}

// A typed word, and the parts to pronounce for it.
data Utterance { typed: Text, parts: List<Text>, is_respelled: Bool = false }

fn utter(word: wording.TypedWord, list: WordList) -> Utterance {
  parts = list.respelling(word) else return Utterance { typed: word.typed, parts: word.parts }
  Utterance { typed: word.typed, parts, is_respelled: true }
}

// With nothing to say, one still whimpers, whatever the list has for "mm".
fn words_to_say(sentence: Str, list: WordList) -> List<Utterance> {
  words = wording.words_of(sentence)
  if words.is_empty() { return [Utterance { typed: "mm", parts: ["mm"] }] }
  words.map(word => utter(word, list))
}

spec fn muffles_to(word: Utterance, heard: Word) -> Bool {
  any part in word.parts { muffle(english.pronounce(part)) == heard }
}

pub fn hear(sentence: Str, list: WordList = word_list.empty) -> Remark {
  // The speech is made from its muffled words alone.
  claim identical(result.speech, Speech(result.speech.words))

  // Each muffled word is traced to a typed word, which is quoted whole and really muffles to it.
  claim result.meant == words_to_say(sentence, list).map(word => word.typed)
  claim result.sources.size == result.speech.words.size
  claim every at, source in result.sources {
    source < result.meant.size and any part in words_to_say(sentence, list)[source].parts {
      muffle(english.pronounce(part)) == result.speech.words[at]
    }
  }

  // Whatever the list says, the words that are quoted are those that were typed.
  claim if wording.words_of(sentence).size > 0 {
    result.meant == wording.words_of(sentence).map(word => word.typed)
  }

  // No word is left out or repeated, and none changes places.
  claim every source, word in words_to_say(sentence, list) {
    result.sources.count(other => other == source) == word.parts.size
  }

  claim result.sources.is_sorted()

  words = words_to_say(sentence, list)
  var muffled = List<Word>(), sources = List<Size>()
  for source, word in words {
    invariant sources.size == muffled.size and sources.is_sorted()
    invariant every earlier in sources { earlier < source }
    invariant every earlier in 0..source {
      sources.count(other => other == earlier) == words[earlier].parts.size
    }

    for done, part in word.parts {
      invariant every earlier in sources { earlier <= source }
      invariant every at, earlier in sources { muffles_to(words[earlier], muffled[at]) }
      invariant every earlier in 0..source {
        sources.count(other => other == earlier) == words[earlier].parts.size
      }

      invariant sources.count(other => other == source) == done

      muffled.push(muffle(english.pronounce(part)))
      sources.push(source)
    }
  }

  Remark {
    sentence: unicode.words(sentence).join(" "),
    meant: words.map(word => word.typed),
    sources,
    respelled: words.count(word => word.is_respelled),
    speech: Speech(muffled),
  }
}

// A word that loses all its sounds comes out as a grunt.
fn muffle(phones: [Phone]) -> Word {
  last_vowel = phones.find_last_where(phone => phone is :vowel(_))
  var sounds = List<Sound>(), open_vowel: Sound? = none
  for at, phone in phones {
    sound = survivor(phone, is_tail: last_vowel is some(last) and at > last) else continue
    if sounds.last() == sound and not (phone is :vowel(_)) { continue }
    if phone is :vowel(_) and open_vowel is some(before) { sounds.push(glide_after(before)) }
    sounds.push(sound)
    open_vowel = if phone is :vowel(_) { sound } else { none }
  }

  if sounds.is_empty() { [:uh] } else { sounds }
}

// The tail of a word is what follows its last vowel. There's no air left there for a huff.
table survivor(phone: Phone, is_tail: Bool) -> Sound? {
  :vowel(sound) | _     => sound
  :tongue       | _     => none
  :hiss         | false => :h
  :round        | false => :w
  :spread       | false => :y
  :throat       | _     => :g
  :nose         | _     => :ng
  :lips         | _     => :m
  _             | true  => none
}

// With no consonant between two vowels, the mouth slides from one to the next.
fn glide_after(vowel: Sound) -> Sound {
  if vowel is :oh | :oo | :ow | :oar | :o { :w } else { :y }
}
