// Counts how much of each word's frost the rescue melted.
import unicode
import ./frost { Frost }
import ./muffle { Remark }
import ./sounds { spell }
import ./twigs { Twig }

// How many twigs grew, and how many of those melted.
pub data Loss { grown: Int = 0, melted: Int = 0 }

pub fn Loss.share(self) -> F64 {
  if @grown == 0 { 0.0 } else { F64(@melted) / F64(@grown) }
}

// A word as it came out. A long one's spelling is cut short.
pub data MuffledWord { spelling: Text, loss: Loss = Loss {} }

// A word as it was typed, which may have come out as several.
pub data MeantWord { typed: Text, loss: Loss = Loss {} }

fn word_of(frost: Frost, twig: Twig) -> Size { frost.speech.spoken[twig.spoken].word }

pub fn by_muffled_word(frost: Frost, melted: [Twig]) -> List<MuffledWord> {
  // Each word is charged with all of its own twigs, and with no other word's.
  claim result.size == frost.speech.words.size
  claim every at, word in result {
    word.spelling == unicode.truncate(spell(frost.speech.words[at]), 20)
      and word.loss.grown == frost.twigs().count(twig => word_of(frost, twig) == at)
      and word.loss.melted == melted.count(twig => word_of(frost, twig) == at)
  }

  var found =
    frost.speech.words.map(word => MuffledWord { spelling: unicode.truncate(spell(word), 20) })
  for twig in frost.twigs() { found[word_of(frost, twig)].loss.grown += 1 }
  for twig in melted { found[word_of(frost, twig)].loss.melted += 1 }
  found
}

pub fn by_meant_word(remark: Remark, frost: Frost, melted: [Twig]) -> List<MeantWord> {
  // Each is named as it was typed, and charged with all of its own twigs and no other word's.
  claim result.size == remark.meant.size
  claim every at, word in result {
    word.typed == remark.meant[at]
      and word.loss.grown == frost.twigs().count(twig => remark.sources[word_of(frost, twig)] == at)
      and word.loss.melted == melted.count(twig => remark.sources[word_of(frost, twig)] == at)
  }

  var found = remark.meant.map(typed => MeantWord { typed })
  for twig in frost.twigs() { found[remark.sources[word_of(frost, twig)]].loss.grown += 1 }
  for twig in melted { found[remark.sources[word_of(frost, twig)]].loss.melted += 1 }
  found
}

// The word that lost the most twigs, if any did.
pub fn heaviest(words: [MeantWord]) -> MeantWord? {
  claim (result is none) == words.all(word => word.loss.melted <= 0)
  claim if result is some(worst) {
    words.has(worst) and every word in words { word.loss.melted <= worst.loss.melted }
  }

  worst = try words.max_by(word => word.loss.melted)
  if worst.loss.melted > 0 { worst } else { none }
}
