// A remark and the frost that it grew, which is what every sheet is drawn from.
import ./frost { Frost }
import ./grammar { Grammar }
import ./muffle { Remark }
import ./sounds { Sound }
import ./word_list { WordList }

pub data Exhibit { remark: Remark, frost: Frost }

pub fn Exhibit.has(self, sound: Sound) -> Bool {
  @remark.speech.spoken.any(spoken => spoken.sound == sound)
}

// All that decides an exhibit, apart from its sentence.
pub data Conditions { rules: Grammar, list: WordList, seed: u64 }

pub fn examine(sentence: Str, conditions: Conditions) -> Exhibit {
  remark = muffle.hear(sentence, conditions.list)
  Exhibit { remark, frost: frost.grow(remark.speech, conditions.rules, conditions.seed) }
}
