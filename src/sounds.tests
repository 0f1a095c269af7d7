// Reads a word back by always taking the longest spelling that fits.
fn read_back(text: Str) -> List<Sound> {
  var sounds = List<Sound>()
  for piece in text.lower_ascii().split('-') {
    var at = 0
    while at < piece.size {
      sound = Sound.from_spelling(piece[at..].first_bytes(2))
        else Sound.from_spelling(piece[at..].first_bytes(1))
        else panic("no sound is spelled that way")
      sounds.push(sound)
      at += sound.spelling.size
    }
  }

  sounds
}

test "a word's spelling tells exactly which sounds it has" (word: Word) {
  expect read_back(spell(word)) == word
}

test "no pair of sounds is misread" {
  word: Word = [each(Sound.all), each(Sound.all)]
  expect read_back(spell(word)) == word
}

test "the breaths hold every word once, in order" (first: Word, rest: List<Word>) {
  speech = Speech([first] + rest)
  expect speech.breaths.map(breath => speech.breath_text(breath)).join(" ") == speech.text()
  for index, breath in speech.breaths {
    heard = speech.spoken[breath.first..breath.end]
    expect heard.all(spoken => spoken.breath == index)
    expect heard.size <= 4 or heard.all(spoken => spoken.word == heard[0].word)
  }
}
