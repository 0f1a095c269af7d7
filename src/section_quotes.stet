// The typed words under the section's columns, and the brackets over those that came out as
// several.
part of section

import ./quoting { word_size }

// A typed word, with the middle and the width of its columns. It came out as `heard` words, and
// `shown` of them have a column.
data Quote { typed: Text, middle: F64, span: F64, heard: Int, shown: Int }

// The least space between two quoted words.
const quote_gap = 4.0

fn Section.as_meant(self, remark: Remark) -> Html {
  quotes = quotes_under(@columns, remark)
  brackets = quotes.filter(quote => quote.heard > 1).map(quote => quote.bracket(@percent_level))
  Html.join(
    brackets + List.filled_by(quotes.size, at => {
      Quote { typed, middle, .. } = quotes[at]
      var width = 2.0 * min(middle, @room.x - middle)
      if at > 0 { width = min(width, room_beside(quotes[at - 1], middle)) }
      if quotes.get(at + 1) is some(next) { width = min(width, room_beside(next, middle)) }
      kept = pen.shortened(typed, word_size, width - quote_gap - pen.width_of("“”", word_size))
      label(quoting.word(kept), spot(middle, @percent_level + 20.0), word_size, :quiet, :middle)
    })
  )
}

fn quotes_under(columns: [Column], remark: Remark) -> List<Quote> {
  shown = columns.count(column => column.subject is :word(_))
  var quotes = List<Quote>(), first = 0
  for run in remark.sources[..shown].chunks_by(source => source) {
    span = columns[first..first + run.size].sum(column => column.width)
    quotes.push(Quote {
      typed: remark.meant[run[0]],
      middle: columns[first].left + span / 2.0,
      span,
      heard: remark.sources.count(source => source == run[0]),
      shown: run.size,
    })

    first += run.size
  }

  quotes
}

// It runs between the percentages and the words, and stops just short of its columns' edges. It's
// open on the right if the rest of the word is under the ellipsis.
fn Quote.bracket(self, percent_level: F64) -> Html {
  (reach, level, upturn) = (@span / 2.0 - 4.0, percent_level + 5.5, spot(0.0, -7.0))
  (left, right) = (spot(@middle - reach, level), spot(@middle + reach, level))
  var corners: List<Spot> = [left + upturn, left, right]
  if @shown == @heard { corners.push(right + upturn) }
  pen.line(:medium, corners)
}

// How wide a word that's centred on `middle` may be, with its gap. It can reach halfway to its
// neighbour, or further if the neighbour doesn't need its own half.
fn room_beside(neighbour: Quote, middle: F64) -> F64 {
  apart = (neighbour.middle - middle).abs()
  needed = pen.width_of(quoting.word(neighbour.typed), word_size) + quote_gap
  2.0 * apart - min(needed, apart)
}
