// A rough guess at how an English word is pronounced, from its spelling. Consonants are only told
// apart by the part of the mouth that makes them, since that decides what becomes of them.
import ./sounds { Sound }

pub type Phone =
  | vowel(Sound)
  | tongue  // t, d, n, l
  | hiss    // s, z, f, v, th, sh, ch, j, h
  | throat  // k, g
  | nose    // ng
  | lips    // m, b, p
  | round   // w, r
  | spread  // y

// Where a group of letters has to stand for its reading to apply.
type Place =
  | anywhere
  | start
  | end
  | closed      // not before a vowel
  | opening     // before a vowel
  | soft        // before e, i or y
  | lengthened  // before one consonant and an ending such as e or ing, as in "gate"
  | only_vowel  // at the end of a word with no earlier vowel, as in "my"
  | ending      // at the end of a word with an earlier vowel

data Reading { letters: Text, place: Place, phones: List<Phone> }

// Each row is some groups of letters, their place, and their phones. A phone is a vowel's spelling,
// or a capital that stands for a kind of consonant. The first row that fits is used.
const reading_rows: List<(Text, Place, Text)> = [
  ("tion sion", :anywhere, "S uh T"),
  ("eigh", :anywhere, "ay"),
  ("ough augh", :anywhere, "or"),
  ("igh uy", :anywhere, "i"),
  ("oing", :end, "oh ih N"),
  ("ien iet", :anywhere, "i eh T"),
  ("ind ild", :end, "i T"),
  ("old", :anywhere, "oh T"),
  ("all alk", :closed, "or T"),
  ("air are", :closed, "eh uh"),
  ("ear eer", :closed, "ee uh"),
  ("oor our ore oar or", :closed, "or"),
  ("ar", :closed, "ah"),
  ("er ir ur", :closed, "er"),
  ("ie", :only_vowel, "i"),
  ("ey", :ending, "ee"),
  ("ow", :ending, "oh"),
  ("ee ea ie ei", :anywhere, "ee"),
  ("ai ay ey", :anywhere, "ay"),
  ("oo ew ue ui", :anywhere, "oo"),
  ("oa oe", :anywhere, "oh"),
  ("ou ow", :anywhere, "ow"),
  ("oi oy", :anywhere, "or ee"),
  ("au aw", :anywhere, "or"),
  ("ah aa", :closed, "ah"),
  ("oh", :closed, "oh"),
  ("eh", :closed, "eh"),
  ("ih", :closed, "ih"),
  ("uh", :closed, "uh"),
  ("ble ple", :ending, "M uh"),
  ("tle dle", :ending, "T uh"),
  ("ckle kle gle", :ending, "K uh"),
  ("ted ded", :ending, "T ih"),
  ("e es ed", :ending, ""),
  ("e", :only_vowel, "ee"),
  ("y i", :only_vowel, "i"),
  ("y i", :end, "ee"),
  ("o", :end, "oh"),
  ("a", :ending, "uh"),
  ("a", :end, "ah"),
  ("u", :end, "oo"),
  ("a", :lengthened, "ay"),
  ("e", :lengthened, "ee"),
  ("i y", :lengthened, "i"),
  ("o", :lengthened, "oh"),
  ("u", :lengthened, "oo"),
  ("y", :opening, "Y"),
  ("a", :anywhere, "a"),
  ("e", :anywhere, "eh"),
  ("i y", :anywhere, "ih"),
  ("o", :anywhere, "o"),
  ("u", :anywhere, "uh"),
  ("kn gn", :start, "T"),
  ("ng", :anywhere, "N"),
  ("nk", :anywhere, "N K"),
  ("qu", :anywhere, "K W"),
  ("wh wr", :anywhere, "W"),
  ("tch dge th sh ch ph", :anywhere, "S"),
  ("gh", :anywhere, "K"),
  ("ge", :ending, "S"),
  ("c", :soft, "S"),
  ("x", :anywhere, "K S"),
  ("t d n l", :anywhere, "T"),
  ("s z f v j h", :anywhere, "S"),
  ("c k g q", :anywhere, "K"),
  ("m b p", :anywhere, "M"),
  ("w r", :anywhere, "W"),
]

// Common words that break the rules, each with a spelling that follows them.
const respellings = Map.of_pairs([
  ("a", "uh"),
  ("the", "thuh"),
  ("of", "uv"),
  ("to", "too"),
  ("do", "doo"),
  ("who", "hoo"),
  ("you", "yoo"),
  ("two", "too"),
  ("one", "wun"),
  ("once", "wuns"),
  ("was", "woz"),
  ("what", "wot"),
  ("want", "wont"),
  ("water", "worter"),
  ("warm", "worm"),
  ("are", "ar"),
  ("were", "wer"),
  ("there", "thair"),
  ("their", "thair"),
  ("where", "wair"),
  ("here", "heer"),
  ("have", "hav"),
  ("give", "giv"),
  ("live", "liv"),
  ("love", "luv"),
  ("some", "sum"),
  ("come", "cum"),
  ("done", "dun"),
  ("does", "duz"),
  ("said", "sed"),
  ("says", "sez"),
  ("eye", "i"),
  ("im", "ime"),
  ("dont", "doant"),
  ("wont", "woant"),
  ("know", "no"),
  ("snow", "sno"),
  ("grow", "gro"),
  ("slow", "slo"),
  ("though", "tho"),
  ("through", "throo"),
  ("enough", "inuf"),
  ("could", "cood"),
  ("would", "wood"),
  ("should", "shood"),
  ("friend", "frend"),
  ("tongue", "tung"),
  ("post", "poast"),
  ("most", "moast"),
  ("gatepost", "gaitpoast"),
  ("any", "enny"),
  ("many", "menny"),
  ("again", "uhgen"),
  ("our", "owuh"),
  ("idea", "ighdeeuh"),
  ("lukewarm", "lookworm"),
  ("zero", "zeero"),
  ("seven", "sevven"),
  ("eleven", "ilevven"),
  ("eleventh", "ilevventh"),
  ("nineteen", "nighnteen"),
  ("nineteenth", "nighnteenth"),
  ("ninety", "nighntee"),
  ("twentieth", "twenteeyeth"),
  ("thirtieth", "thirteeyeth"),
  ("fortieth", "forteeyeth"),
  ("fiftieth", "fifteeyeth"),
  ("sixtieth", "sixteeyeth"),
  ("seventieth", "seventeeyeth"),
  ("eightieth", "eighteeyeth"),
  ("ninetieth", "nighnteeyeth"),
  ("hundred", "hundredd"),
  ("move", "moov"),
  ("nothing", "nuthing"),
  ("something", "sumthing"),
  ("never", "nevver"),
])

// A bare apostrophe is here so that it doesn't hide an ending before it.
const silent_endings = ["'ll", "'d", "'ve", "'s", "'"]
const sound_alikes = Map.of_pairs([("you're", "your"), ("they're", "there"), ("we're", "weer")])

// Takes off one silent ending, if there is one. `word` is in lower case with straight apostrophes.
pub fn without_ending(word: Str) -> Str? {
  word.trim_suffix(try silent_endings.first_where(ending => word.ends_with(ending)))
}

// Takes off every silent ending.
pub fn stem(word: Str) -> Str {
  var rest = word
  while without_ending(rest) is some(shorter) { rest = shorter }
  rest
}

// Returns the word to pronounce in place of `word`, which is in lower case with straight
// apostrophes. The result has no apostrophes, and is empty if `word` is nothing but silent endings.
pub fn uncontracted(word: Str) -> Text {
  bare = stem(word)
  (sound_alikes.get(bare) else bare).replace("'", "")
}

const readings: List<Reading> = expand_rows()

fn expand_rows() -> List<Reading> {
  var expanded = List<Reading>()
  for (groups, place, names) in reading_rows {
    phones = names.words().map(name => phone_named(name))
    for letters in groups.words() { expanded.push(Reading { letters, place, phones }) }
  }

  expanded
}

fn phone_named(name: Str) -> Phone {
  match name {
    "T" => :tongue
    "S" => :hiss
    "K" => :throat
    "N" => :nose
    "M" => :lips
    "W" => :round
    "Y" => :spread
    else => :vowel(Sound.from_spelling(name) else panic("a reading names an unknown vowel"))
  }
}

fn is_vowel(letter: u8) -> Bool { letter is 'a' | 'e' | 'i' | 'o' | 'u' | 'y' }

// A y at the start of a word is a consonant.
fn has_vowel(letters: [u8]) -> Bool { (letters.strip_prefix("y") else letters).any(is_vowel) }

// Shortens a letter that's drawn out, as in "aaaah", to a double one.
fn without_drawl(word: Str) -> List<u8> {
  var letters = List<u8>()
  for letter in word.bytes {
    if not letters.ends_with([letter, letter]) { letters.push(letter) }
  }

  letters
}

fn Place.fits(self, before: [u8], after: [u8]) -> Bool {
  match self {
    :anywhere => true
    :start => before.is_empty()
    :end => after.is_empty()
    :closed => not Place.opening.fits(before, after) and not after.starts_with("r")
    :opening => after.first() is some(letter) and is_vowel(letter)
    :soft => after.first() is some('e' | 'i' | 'y')
    :lengthened => after.size > 1 and not is_vowel(after[0]) and is_long_ending(after[1..])
    :only_vowel => after.is_empty() and not has_vowel(before)
    :ending => after.is_empty() and has_vowel(before)
  }
}

fn is_long_ending(letters: [u8]) -> Bool {
  ["e", "es", "ed", "er", "en", "ely", "ing"].any(ending => letters == ending.bytes)
}

// `word` is in lower case. Whatever isn't a letter from a to z is silent.
pub fn pronounce(word: Str) -> List<Phone> {
  letters = without_drawl(respellings.get(word) else word)
  var phones = List<Phone>(), at = 0
  while at < letters.size {
    found = readings.find_where(reading => {
      letters[at..].starts_with(reading.letters)
        and reading.place.fits(letters[..at], letters[at + reading.letters.size..])
    })

    if found is some(index) {
      reading = readings[index]
      phones.extend(reading.phones)
      at += reading.letters.size
    } else {
      at += 1
    }
  }

  phones
}

test "homophones are pronounced alike" {
  (one, other) = each(("night", "knight"), ("gate", "gait"), ("see", "sea"), ("two", "too"))
  expect pronounce(one) == pronounce(other)
}

expect pronounce("stuck") == [:hiss, :tongue, :vowel(:uh), :throat, :throat]
expect pronounce("ice") == [:vowel(:eye), :hiss]
