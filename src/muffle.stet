// What becomes of a sentence when the tongue is otherwise engaged.
import text_search
import unicode
import ./english { Phone }
import ./sounds { Sound, Speech, Word }

// `meant` has the word that was attempted for each word of `speech`.
pub data Remark { sentence: Text, meant: List<Text>, speech: Speech }

pub fn hear(sentence: Str) -> Remark {
  // The speech is made from its muffled words alone.
  claim identical(result.speech, Speech(result.speech.words))

  var meant = words_of(sentence)
  if meant.is_empty() { meant.push("mm") }  // Someone with nothing to say still whimpers.
  speech = Speech(meant.map(word => muffle(english.pronounce(word))))
  for edit word in meant {
    if word == "i" { word = "I" }
  }

  Remark { sentence: unicode.words(sentence).join(" "), meant, speech }
}

const digit_names = ["zero", "one", "two", "three", "four", "five", "six", "seven", "eight", "nine"]

// Returns the words in lower case, without accents or apostrophes. Each digit is a word.
fn words_of(sentence: Str) -> List<Text> {
  var spaced = ""
  for char in text_search.fold(sentence).chars {
    if char.to_digit(10) is some(digit) {
      spaced.add(" {digit_names[digit]} ")
    } else if char is '\'' | '’' | 'ʼ' {
      continue
    } else {
      spaced.push_char(if unicode.is_letter(char) { char } else { ' ' })
    }
  }

  spaced.words().map(word => copy word)
}

// A word that loses all its sounds comes out as a grunt.
fn muffle(phones: [Phone]) -> Word {
  last_vowel = phones.find_last_where(phone => phone is :vowel(_))
  var sounds = List<Sound>(), open_vowel: Sound? = none
  for at, phone in phones {
    sound = survivor(phone, is_tail: last_vowel is some(last) and at > last) else continue
    if sounds.last() == sound and not (phone is :vowel(_)) { continue }
    if phone is :vowel(_) and open_vowel is some(before) { sounds.push(glide_after(before)) }
    sounds.push(sound)
    open_vowel = if phone is :vowel(_) { sound } else { none }
  }

  if sounds.is_empty() { [:uh] } else { sounds }
}

// The tail of a word is what follows its last vowel. There's no air left there for a huff.
table survivor(phone: Phone, is_tail: Bool) -> Sound? {
  :vowel(sound) | _     => sound
  :tongue       | _     => none
  :hiss         | false => :h
  :round        | false => :w
  :spread       | false => :y
  :throat       | _     => :g
  :nose         | _     => :ng
  :lips         | _     => :m
  _             | true  => none
}

// With no consonant between two vowels, the mouth slides from one to the next.
fn glide_after(vowel: Sound) -> Sound {
  if vowel is :oh | :oo | :ow | :oar | :o { :w } else { :y }
}
