// The sentence written out, with the water's channel cut through it.
import markup
import ./losses { Loss, MuffledWord }
import ./muffle { Remark }
import ./pen { label }
import ./plane { Spot, spot }
import ./quoting { word_size }

const letters_across = 64.0

// A column is for one muffled word, or else for all the rest of a remark that doesn't fit across.
type Subject = word(MuffledWord) | rest(Loss)

table Subject.text(self) -> Str {
  :word(word) => word.spelling
  :rest(_)    => "…"
}

table Subject.loss(self) -> Loss {
  :word(word) => word.loss
  :rest(loss) => loss
}

fn Subject.letters(self) -> F64 { F64(max(@text().char_count(), 2) + 1) }

fn subjects_of(words: [MuffledWord]) -> List<Subject> {
  var subjects = List<Subject>(), letters = 0.0
  for at, word in words {
    subject = Subject.word(word)
    letters += subject.letters()
    if letters > letters_across {
      grown = words[at..].sum(later => later.loss.grown)
      melted = words[at..].sum(later => later.loss.melted)
      return subjects + [:rest(Loss { grown, melted })]
    }

    subjects.push(subject)
  }

  subjects
}

data Column { subject: Subject, left: F64, width: F64 }

// `size` is that of the muffled lettering. The channel runs along `level`, and the percentages
// stand on `percent_level`.
data Layout { columns: List<Column>, size: F64, level: F64, percent_level: F64 }

fn Layout.new(words: [MuffledWord], room: Spot) -> Layout {
  shown = subjects_of(words)
  letters = shown.sum(subject => subject.letters())
  size = min((room.x - 80.0) / letters / pen.letter_width, 150.0)
  pitch = size * pen.letter_width
  var columns = List<Column>(), left = (room.x - letters * pitch) / 2.0
  for subject in shown {
    columns.push(Column { subject, left, width: subject.letters() * pitch })
    left += subject.letters() * pitch
  }

  level = room.y * 0.5
  Layout { columns, size, level, percent_level: level + size * 0.55 + 34.0 }
}

// Draws the section in a box of this size, with its top left corner at the origin.
pub fn draw(words: [MuffledWord], room: Spot) -> Html {
  Layout { columns, size, level, percent_level } = Layout(words, room)
  var marks: List<Html> = [
    pen.box(:blank, spot(0.0, 0.0), room),
    label("SECTION THROUGH THE SENTENCE", spot(16.0, 24.0), 15.0, :bold),
    label(
      "the channel is wider where more of a word melted",
      spot(room.x - 16.0, 23.0),
      12.0,
      :quiet,
      :end,
    ),
  ]

  // Each knot is a place along the sentence, and the width of the channel there.
  var knots: List<Spot> = [spot(0.0, 3.0)]
  for column in columns {
    middle = column.left + column.width / 2.0
    percent = "{(100.0 * column.subject.loss().share()).to_fixed(0)}%"
    marks.push(label(column.subject.text(), spot(middle, level + size * 0.3), size, :bold, :middle))
    marks.push(label(percent, spot(middle, percent_level), 16.0, :plain, :middle))
    knots.push(spot(middle, 3.0 + size * 0.8 * column.subject.loss().share()))
  }

  knots.push(spot(room.x, 3.0))
  marks.push(pen.polygon(:water, banks(knots, level, size)))
  Html.join(marks)
}

// The outline of a wavy stream, whose width eases from each knot's to the next one's.
fn banks(knots: [Spot], level: F64, size: F64) -> List<Spot> {
  var upper = List<Spot>(), lower = List<Spot>()
  for at in 1..knots.size {
    for tick in 0..=40 {
      share = F64(tick) / 40.0
      x = knots[at - 1].mix(knots[at], share).x
      width = knots[at - 1].mix(knots[at], share * share * (3.0 - 2.0 * share)).y
      y = level + size * 0.11 * (x / size * 3.1).sin()
      upper.push(spot(x, y - width / 2.0))
      lower.push(spot(x, y + width / 2.0))
    }
  }

  upper + lower.reversed()
}

// A typed word, with the middle and the width of its columns. It came out as `heard` words, and
// `shown` of them have a column.
data Quote { typed: Text, middle: F64, span: F64, heard: Int, shown: Int }

// The least space between two quoted words.
const quote_gap = 4.0

// Letters each typed word under what it came out as, with a bracket if that's several words, in the
// box that `draw` fills.
pub fn typed_words(remark: Remark, words: [MuffledWord], room: Spot) -> Html {
  layout = Layout(words, room)
  quotes = quotes_under(layout.columns, remark)
  brackets =
    quotes.filter(quote => quote.heard > 1).map(quote => quote.bracket(layout.percent_level))
  Html.join(
    brackets + List.filled_by(quotes.size, at => {
      Quote { typed, middle, .. } = quotes[at]
      var width = 2.0 * min(middle, room.x - middle)
      if at > 0 { width = min(width, room_beside(quotes[at - 1], middle)) }
      if quotes.get(at + 1) is some(next) { width = min(width, room_beside(next, middle)) }
      kept = pen.shortened(typed, word_size, width - quote_gap - pen.width_of("“”", word_size))
      baseline = spot(middle, layout.percent_level + 20.0)
      label(quoting.word(kept), baseline, word_size, :quiet, :middle)
    })
  )
}

fn quotes_under(columns: [Column], remark: Remark) -> List<Quote> {
  shown = columns.count(column => column.subject is :word(_))
  var quotes = List<Quote>(), first = 0
  for run in remark.sources[..shown].chunks_by(source => source) {
    span = columns[first..first + run.size].sum(column => column.width)
    quotes.push(Quote {
      typed: remark.meant[run[0]],
      middle: columns[first].left + span / 2.0,
      span,
      heard: remark.sources.count(source => source == run[0]),
      shown: run.size,
    })

    first += run.size
  }

  quotes
}

// It runs between the percentages and the words, and stops just short of its columns' edges. It's
// open on the right if the rest of the word is under the ellipsis.
fn Quote.bracket(self, percent_level: F64) -> Html {
  (reach, level, upturn) = (@span / 2.0 - 4.0, percent_level + 5.5, spot(0.0, -7.0))
  (left, right) = (spot(@middle - reach, level), spot(@middle + reach, level))
  var corners: List<Spot> = [left + upturn, left, right]
  if @shown == @heard { corners.push(right + upturn) }
  pen.line(:medium, corners)
}

// How wide a word that's centred on `middle` may be, with its gap. It can reach halfway to its
// neighbour, or further if the neighbour doesn't need its own half.
fn room_beside(neighbour: Quote, middle: F64) -> F64 {
  apart = (neighbour.middle - middle).abs()
  needed = pen.width_of(quoting.word(neighbour.typed), word_size) + quote_gap
  2.0 * apart - min(needed, apart)
}
