// The sentence written out, with the water's channel cut through it.
part section_quotes

import markup
import ./losses { Loss, MuffledWord }
import ./muffle { Remark }
import ./pen { label }
import ./plane { Spot, spot }

const letters_across = 64.0

// A column is for one muffled word, or else for all the rest of a remark that doesn't fit across.
type Subject = word(MuffledWord) | rest(Loss)

table Subject.text(self) -> Str {
  :word(word) => word.spelling
  :rest(_)    => "…"
}

table Subject.loss(self) -> Loss {
  :word(word) => word.loss
  :rest(loss) => loss
}

fn Subject.letters(self) -> F64 { F64(max(@text().char_count(), 2) + 1) }

fn subjects_of(words: [MuffledWord]) -> List<Subject> {
  var subjects = List<Subject>(), letters = 0.0
  for at, word in words {
    subject = Subject.word(word)
    letters += subject.letters()
    if letters > letters_across {
      grown = words[at..].sum(later => later.loss.grown)
      melted = words[at..].sum(later => later.loss.melted)
      return subjects + [:rest(Loss { grown, melted })]
    }

    subjects.push(subject)
  }

  subjects
}

data Column { subject: Subject, left: F64, width: F64 }

// A section is laid out from the muffled words alone, so what was typed can't move anything in it.
// `room` is the size of its box, and `size` is that of the muffled lettering. The channel runs
// along `level`, and the percentages stand on `percent_level`.
pub type Section { room: Spot, columns: List<Column>, size: F64, level: F64, percent_level: F64 }

pub fn Section.new(words: [MuffledWord], room: Spot) -> Section {
  shown = subjects_of(words)
  letters = shown.sum(subject => subject.letters())
  size = min((room.x - 80.0) / letters / pen.letter_width, 150.0)
  pitch = size * pen.letter_width
  var columns = List<Column>(), left = (room.x - letters * pitch) / 2.0
  for subject in shown {
    columns.push(Column { subject, left, width: subject.letters() * pitch })
    left += subject.letters() * pitch
  }

  level = room.y * 0.5
  Section { room, columns, size, level, percent_level: level + size * 0.55 + 34.0 }
}

// Draws the section with its top left corner at the origin. Its words have to be `remark`'s.
pub fn Section.draw(self, remark: Remark) -> Html { Html.join([@as_heard(), @as_meant(remark)]) }

// The box, the muffled words, their percentages and the channel. Remarks that muffle alike share
// all of this.
pub fn Section.as_heard(self) -> Html {
  Section { room, columns, size, level, percent_level } = self
  var marks: List<Html> = [
    pen.box(:blank, spot(0.0, 0.0), room),
    label("SECTION THROUGH THE SENTENCE", spot(16.0, 24.0), 15.0, :bold),
    label(
      "the channel is wider where more of a word melted",
      spot(room.x - 16.0, 23.0),
      12.0,
      :quiet,
      :end,
    ),
  ]

  // Each knot is a place along the sentence, and the width of the channel there.
  var knots: List<Spot> = [spot(0.0, 3.0)]
  for column in columns {
    middle = column.left + column.width / 2.0
    percent = "{(100.0 * column.subject.loss().share()).to_fixed(0)}%"
    marks.push(label(column.subject.text(), spot(middle, level + size * 0.3), size, :bold, :middle))
    marks.push(label(percent, spot(middle, percent_level), 16.0, :plain, :middle))
    knots.push(spot(middle, 3.0 + size * 0.8 * column.subject.loss().share()))
  }

  knots.push(spot(room.x, 3.0))
  marks.push(pen.polygon(:water, banks(knots, level, size)))
  Html.join(marks)
}

// The outline of a wavy stream, whose width eases from each knot's to the next one's.
fn banks(knots: [Spot], level: F64, size: F64) -> List<Spot> {
  var upper = List<Spot>(), lower = List<Spot>()
  for at in 1..knots.size {
    for tick in 0..=40 {
      share = F64(tick) / 40.0
      x = knots[at - 1].mix(knots[at], share).x
      width = knots[at - 1].mix(knots[at], share * share * (3.0 - 2.0 * share)).y
      y = level + size * 0.11 * (x / size * 3.1).sin()
      upper.push(spot(x, y - width / 2.0))
      lower.push(spot(x, y + width / 2.0))
    }
  }

  upper + lower.reversed()
}
