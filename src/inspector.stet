// The inspector's marginal notes. Every figure in them is counted from the frost that's drawn.
import markup
import random
import ./frost { Frost }
import ./gate
import ./muffle { Remark }
import ./pen { label }
import ./plane { distance, spot, spot_of }
import ./quoting
import ./sounds { Family, Sound, spell }
import ./twigs { Twig }
import ./wording

table opinion_of(family: Family) -> Str {
  :long_vowel  => "Ferns of this length suggest that the subject expected sympathy."
  :short_vowel => "The spurs are clipped and regular, as of someone being brave."
  :huff        => "The feathering is consistent with indignation."
  :grunt       => "The forking indicates that the subject tried pulling."
  :hum         => "Hexagonal scrollwork of this kind is the mark of a whimper."
  :glide       => "The curls show where a consonant was looked for and not found."
}

const parting_words = [
  "The gatepost was found to be in good order, and to taste of gatepost.",
  "This is the third such report from this gate. A sign has been requisitioned.",
  "Asked whether it was a dare, the subject declined to nod.",
  "The gate is not to be opened while the subject is attached.",
  "The inspector did not laugh. The inspector has a cough.",
  "A sheep was present throughout, and has been asked for a statement.",
]

pub fn metres(some_twigs: [Twig]) -> Text {
  (some_twigs.sum(twig => distance(spot_of(twig.root), spot_of(twig.tip))) / 1000.0).to_fixed(1)
}

pub fn findings(remark: Remark, frost: Frost) -> List<Text> {
  speech = frost.speech
  var notes: List<Text> = [
    "The subject attempted {remark.meant.size.with_noun("word", "words")} and achieved "
      + "{speech.spoken.size.with_noun("sound", "sounds")}, in "
      + "{speech.breaths.size.with_noun("breath", "breaths")}.",
  ]
  if remark.respelled > 0 {
    words = remark.respelled.with_noun("word", "words")
    notes.push("The subject's own pronunciation was accepted for {words}.")
  }

  if ambiguity(remark) is some(note) { notes.push(note) }
  notes.append(growth_notes(frost))

  var rng = random.stream(frost.seed, frost.twigs().size)
  notes.push(parting_words[rng.below(parting_words.size)])
  notes
}

// Notes the first two different words that came out the same, from first sound to last.
fn ambiguity(remark: Remark) -> Text? {
  keys = remark.meant.map(typed => wording.key(typed))
  var first_sources = Map<List<Text>, Size>()
  for source, outcome in outcomes(remark) {
    earlier = first_sources.get_or_insert(outcome, source)
    if keys[earlier] != keys[source] {
      return "{quoting.phrase(outcome.join(" "))} is made to serve for both "
        + "{quoting.phrase(remark.meant[earlier])} and {quoting.phrase(remark.meant[source])}. "
        + "The inspector has given the benefit of the doubt."
    }
  }

  none
}

// For each typed word, the muffled words that it came out as.
fn outcomes(remark: Remark) -> List<List<Text>> {
  var found = List.filled(remark.meant.size, List<Text>())
  for index, word in remark.speech.words { found[remark.sources[index]].push(spell(word)) }
  found
}

fn growth_notes(frost: Frost) -> List<Text> {
  all = frost.twigs()
  if all.is_empty() { return ["Nothing grew. The inspector suspects the grammar."] }
  chief = Sound.all.max_by(sound => frost.twig_count(sound)) else panic("there are sounds")
  on_hinges = all.filter(twig => gate.part_at(spot_of(twig.tip))?.kind == :hinge)
  var notes: List<Text> = [
    "The frost runs to {metres(all)} m, in {all.size.with_noun("twig", "twigs")}. "
      + "None crosses another, which is more than can be said for the subject's eyes.",
    "The most prolific sound is {quoting.phrase(chief.spelling)}. {opinion_of(chief.family)}",
    "The hinges carry {metres(on_hinges)} m of the remark, for which they are not rated.",
  ]

  marked = Set.of(all.map(twig => frost.speech.spoken[twig.spoken].breath))
  wasted = frost.speech.breaths.size - marked.size
  if wasted > 0 {
    notes.push("{wasted.with_noun("breath", "breaths")} left no mark. Brevity is advised.")
  }

  notes
}

// Letters numbered notes down a column from the origin, with a rubber stamp at the top right.
pub fn margin(title: Str, notes: [Text], stamp: Str, width: F64, height: F64) -> Html {
  numbered = List.filled_by(notes.size, at => "{at + 1}. {notes[at]}")
  stamp_width = pen.width_of(stamp, 17.0) + 26.0
  impression = Html.join([
    pen.box(:heavy, spot(-stamp_width, -18.0), spot(stamp_width, 36.0)),
    pen.box(:thin, spot(4.0 - stamp_width, -14.0), spot(stamp_width - 8.0, 28.0)),
    label(stamp, spot(-stamp_width / 2.0, 6.0), 17.0, :bold, :middle),
  ])
  tilted: Html = "<g transform=\"rotate(-4)\">{impression}</g>"
  Html.join([
    label(title, spot(0.0, 24.0), 15.0, :bold),
    pen.line(:thin, [spot(0.0, 32.0), spot(width - stamp_width - 20.0, 32.0)]),
    pen.placed(tilted, spot(width, 10.0)),
    pen.paragraph(numbered.join("\n\n"), spot(0.0, 50.0), spot(width, height - 50.0), 15.0),
  ])
}
