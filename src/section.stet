// The sentence written out, with the water's channel cut through it.
import markup
import unicode
import ./frost { Frost }
import ./pen { label }
import ./plane { Spot, spot }
import ./sounds { spell }
import ./twigs { Twig }

// A word, with how many twigs it grew and how many of those melted.
pub data Loss { text: Text, grown: Int = 0, melted: Int = 0 }

fn Loss.share(self) -> F64 {
  if @grown == 0 { 0.0 } else { F64(@melted) / F64(@grown) }
}

// Words that don't fit in this many letters are counted together, under an ellipsis.
const letters_across = 64
pub const remainder = "…"

pub fn losses(frost: Frost, melted: [Twig]) -> List<Loss> {
  var columns = List<Loss>(), letters = 0
  for word in frost.speech.words {
    text = unicode.truncate(spell(word), 20)
    letters += max(text.char_count(), 2) + 1
    columns.push(Loss { text: if letters > letters_across { remainder } else { text } })
    if letters > letters_across { break }
  }

  last = columns.size - 1
  for twig in frost.twigs() {
    columns[min(frost.speech.spoken[twig.spoken].word, last)].grown += 1
  }

  for twig in melted {
    columns[min(frost.speech.spoken[twig.spoken].word, last)].melted += 1
  }

  columns
}

fn Loss.letters(self) -> F64 { F64(max(@text.char_count(), 2) + 1) }

// Draws the section in a box of this size, with its top left corner at the origin.
pub fn draw(columns: [Loss], room: Spot) -> Html {
  letters = columns.sum(column => column.letters())
  size = min((room.x - 80.0) / letters / pen.letter_width, 150.0)
  pitch = size * pen.letter_width
  level = room.y * 0.5
  var marks: List<Html> = [
    pen.box(:blank, spot(0.0, 0.0), room),
    label("SECTION THROUGH THE SENTENCE", spot(16.0, 24.0), 15.0, :bold),
    label(
      "the channel is wider where more of a word melted",
      spot(room.x - 16.0, 23.0),
      12.0,
      :quiet,
      :end,
    ),
  ]

  // Each knot is a place along the sentence, and the width of the channel there.
  var knots: List<Spot> = [spot(0.0, 3.0)], left = (room.x - letters * pitch) / 2.0
  for column in columns {
    middle = left + column.letters() * pitch / 2.0
    percent = "{(100.0 * column.share()).to_fixed(0)}%"
    marks.push(label(column.text, spot(middle, level + size * 0.3), size, :bold, :middle))
    marks.push(label(percent, spot(middle, level + size * 0.55 + 34.0), 16.0, :plain, :middle))
    knots.push(spot(middle, 3.0 + size * 0.8 * column.share()))
    left += column.letters() * pitch
  }

  knots.push(spot(room.x, 3.0))
  marks.push(pen.polygon(:water, banks(knots, level, size)))
  Html.join(marks)
}

// The outline of a wavy stream, whose width eases from each knot's to the next one's.
fn banks(knots: [Spot], level: F64, size: F64) -> List<Spot> {
  var upper = List<Spot>(), lower = List<Spot>()
  for at in 1..knots.size {
    for tick in 0..=40 {
      share = F64(tick) / 40.0
      x = knots[at - 1].mix(knots[at], share).x
      width = knots[at - 1].mix(knots[at], share * share * (3.0 - 2.0 * share)).y
      y = level + size * 0.11 * (x / size * 3.1).sin()
      upper.push(spot(x, y - width / 2.0))
      lower.push(spot(x, y + width / 2.0))
    }
  }

  upper + lower.reversed()
}
