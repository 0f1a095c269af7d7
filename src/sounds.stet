// The sounds that survive without a tongue, and a remark as a run of them.

pub table Family | title: Str {
  long_vowel     | "long vowel"
  short_vowel    | "short vowel"
  huff           | "huff"
  grunt          | "grunt"
  hum            | "hum"
  glide          | "glide"
}

pub table Sound | spelling: Str | family: Family {
  ee            | "ee"          | :long_vowel
  ay            | "ay"          | :long_vowel
  eye           | "i"           | :long_vowel
  oh            | "oh"          | :long_vowel
  oo            | "oo"          | :long_vowel
  ah            | "ah"          | :long_vowel
  oar           | "or"          | :long_vowel
  er            | "er"          | :long_vowel
  ow            | "ow"          | :long_vowel
  ih            | "ih"          | :short_vowel
  eh            | "eh"          | :short_vowel
  a             | "a"           | :short_vowel
  o             | "o"           | :short_vowel
  h             | "h"           | :huff
  uh            | "uh"          | :grunt
  g             | "g"           | :grunt
  ng            | "ng"          | :grunt
  m             | "m"           | :hum
  y             | "y"           | :glide
  w             | "w"           | :glide
}

pub fn Sound.from_spelling(spelling: Str) -> Sound? {
  for sound in Sound.all {
    if sound.spelling == spelling { return sound }
  }

  none
}

pub type Word = List<Sound> where it.size > 0

// A hyphen parts two sounds that would otherwise read as a third, as "a" and "h" would as "ah". So
// words that are written alike always have the same sounds.
pub fn spell(word: Word) -> Text {
  if word == [:eye] { return "I" }
  var text = ""
  for at, sound in word {
    if at > 0 and would_merge(word[at - 1], sound) { text.add("-") }
    text.add(sound.spelling)
  }

  text
}

fn would_merge(first: Sound, second: Sound) -> Bool {
  Sound.from_spelling(first.spelling + second.spelling.first_bytes(1)) is not none
}

// One sound at one place in a remark. Words and breaths are counted from 0.
pub data Spoken { sound: Sound, word: Size, breath: Size }

// A breath is the spoken sounds from `first` up to, but not including, `end`.
pub data Breath { first: Size, end: Size } where first < end

// A remark as the gatepost hears it. It holds nothing of what was meant, so nothing that's made
// from it can tell two remarks apart if they muffle alike.
pub type Speech {
  pub readonly words: List<Word>,
  pub readonly spoken: List<Spoken>,
  pub readonly breaths: List<Breath>,
}
  // `spoken` is the words' sounds from first to last, and each names the word that it's part of.
  claim @spoken.size == sounds_before(@words, @words.size)
  claim every position, heard in @spoken { is_placed(@words, position, heard) }

pub spec fn sounds_before(words: [Word], word: Size) -> Int {
  words[..min(word, words.size)].sum(earlier => earlier.size)
}

pub spec fn is_placed(words: [Word], position: Int, spoken: Spoken) -> Bool {
  spoken.word < words.size
    and words[spoken.word].get(position - sounds_before(words, spoken.word)) == spoken.sound
}

// A breath takes whole words while they fit in this many sounds. A longer word has one to itself.
const lung_capacity = 4

pub fn Speech.new(words: [Word]) -> Speech {
  require words.size > 0
  claim result.words == words

  var spoken = List<Spoken>(), breaths = List<Breath>(), first = 0
  for index, word in words {
    if spoken.size > first and spoken.size - first + word.size > lung_capacity {
      breaths.push(Breath { first, end: spoken.size })
      first = spoken.size
    }

    for sound in word {
      spoken.push(Spoken { sound, word: index, breath: breaths.size })
    }
  }

  breaths.push(Breath { first, end: spoken.size })
  Speech { words: copy words, spoken, breaths }
}

pub fn Speech.text(self) -> Text { @words.map(word => spell(word)).join(" ") }

pub fn Speech.breath_text(self, breath: Breath) -> Text {
  @words[@spoken[breath.first].word..@spoken[breath.end - 1].word + 1]
    .map(word => spell(word))
    .join(" ")
}

// The position of the next sound in the same breath. The breath's first sound follows its last.
pub fn Speech.after(self, position: Size) -> Size {
  breath = @breaths[@spoken[position].breath]
  if position + 1 < breath.end { position + 1 } else { breath.first }
}

// The position at which each different sound is first spoken, in order.
pub fn Speech.first_uses(self) -> List<Size> {
  var seen = Set<Sound>(), positions = List<Size>()
  for position, spoken in @spoken {
    if seen.add(spoken.sound) { positions.push(position) }
  }

  positions
}
