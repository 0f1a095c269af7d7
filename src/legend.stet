// The grammar as a legend: the rule of each sound that was spoken, beside a specimen of its growth.
import markup
import ./elevation
import ./frost { Frost }
import ./pen { label }
import ./plane { Spot, spot, spot_of }
import ./specimen { Specimen }

const width = 1310.0
const key_height = 36.0
const rows_height = 258.0

const key = "F grow · +n -n turn · ~n wander · n% resize · flip mirror · [ ] side branch · "
  + "self this rule again · next the breath's next sound"

// Draws the legend with its top left corner at the origin.
pub fn draw(frost: Frost) -> Html {
  positions = frost.speech.first_uses()
  columns = if positions.size > 9 { 4 } else { min(positions.size, 3) }
  cell = spot(width / F64(columns), rows_height / F64(positions.size.ceil_div(columns)))
  var marks: List<Html> = [
    pen.box(:blank, spot(0.0, 0.0), spot(width, key_height + rows_height)),
    pen.line(:thin, [spot(0.0, key_height), spot(width, key_height)]),
    label("LEGEND: THE GRAMMAR", spot(16.0, 24.0), 15.0, :bold),
    label(key, spot(width - 16.0, 23.0), 12.0, :quiet, :end),
  ]
  for index, position in positions {
    corner = spot(cell.x * F64(index % columns), key_height + cell.y * F64(index / columns))
    marks.push(pen.placed(entry(frost, position, cell), corner))
  }

  Html.join(marks)
}

fn entry(frost: Frost, position: Size, cell: Spot) -> Html {
  sound = frost.speech.spoken[position].sound
  side = min(cell.y, cell.x * 0.42)
  size = min(cell.y / 8.0, cell.x / 29.0).clamp(10.0, 26.0)
  top = max(cell.y / 2.0 - 3.2 * size, 2.0)
  count = frost.twig_count(sound)
  left = side + 6.0
  Html.join([
    pen.box(:faint, spot(0.0, 0.0), cell),
    pen.placed(thumbnail(frost, position, side * 0.86), spot(side, cell.y) / 2.0),
    label(sound.spelling, spot(left, top + 1.4 * size), 1.45 * size, :bold),
    label(
      "{sound.family.title}, {count.with_noun("twig", "twigs")}",
      spot(left + 2.6 * size, top + 1.4 * size),
      0.9 * size,
      :quiet,
    ),
    pen.paragraph(
      "{sound.spelling} = {frost.grammar.rule(sound).text()}",
      spot(left, top + 1.9 * size),
      spot(cell.x - left - 8.0, cell.y - top - 1.9 * size - 2.0),
      size,
    ),
  ])
}

// The sound's specimen, fitted into a square around the origin. What it hands over is dimmed.
fn thumbnail(frost: Frost, position: Size, side: F64) -> Html {
  specimen = Specimen.of(frost, position)
  sound = frost.speech.spoken[position].sound
  first = specimen.twigs().first() else return label("nil", spot(0.0, 4.0), 11.0, :quiet, :middle)
  var low = spot_of(first.root), high = spot_of(first.root)
  for twig in specimen.twigs() {
    low = low.min(spot_of(twig.tip))
    high = high.max(spot_of(twig.tip))
  }

  // A branch's beginning may be tiny, so it's magnified until it fills the square.
  filling = side / max(high.x - low.x, high.y - low.y)
  scale = if specimen.is_whole { min(filling, 3.0) } else { filling }
  drawn = elevation.featuring(frost.speech, specimen.twigs(), sound, 0.85 / scale.sqrt())
  pen.placed(drawn, low.mix(high, 0.5) * -scale, scale)
}
