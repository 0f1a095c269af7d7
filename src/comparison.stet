// A sheet with two remarks side by side, each on a gate of its own.
import markup
import ./blueprint
import ./details
import ./elevation
import ./exhibit { Exhibit }
import ./inspector { metres }
import ./pen { Ink, label }
import ./plane { Spot, spot }
import ./sheet { TitleBlock }
import ./sounds { Sound }

const gate_scale = 0.73

pub fn draw(left: Exhibit, right: Exhibit) -> Text {
  stamp = if is_alike(left, right) { "IDENTICAL" } else { "DIFFERENT" }
  margin = inspector.margin("FINDINGS", findings(left, right), stamp, 560.0, 340.0)
  block = TitleBlock {
    title: "TWO REMARKS COMPARED",
    subject: "{left.remark.speech.text()} / {right.remark.speech.text()}",
    number: "annex",
    seed: left.frost.seed,
  }

  sheet.document(block, [
    half(left, ["A", "B"], 40.0, 215.0),
    half(right, ["C", "D"], 1000.0, 1475.0),
    pen.line(:chain, [spot(1000.0, 40.0), spot(1000.0, 830.0)]),
    elevation.fronts_note(spot(600.0, 845.0)),
    pen.placed(margin, spot(720.0, 860.0)),
    pen.placed(tally(left, right), spot(40.0, 1210.0)),
  ])
}

fn half(exhibit: Exhibit, letters: [Text], left: F64, first_detail: F64) -> Html {
  magnified = details.choose(exhibit.frost, letters)
  view = blueprint.annotated_elevation(exhibit, magnified)
  Html.join([
    sheet.heading(exhibit.remark, left + 30.0, 900.0),
    pen.placed(view, spot(left + 10.0, 150.0), gate_scale),
    pen.caption(
      "ELEVATION, AS FOUND",
      "ironwork and frost, ×{gate_scale}",
      spot(left + 112.0, 808.0),
    ),
    Html.join(List.filled_by(magnified.size, at => {
      centre = spot(first_detail + 310.0 * F64(at), 1010.0)
      pen.placed(magnified[at].view(exhibit.remark, exhibit.frost), centre)
    })),
  ])
}

fn is_alike(left: Exhibit, right: Exhibit) -> Bool {
  left.remark.speech.words == right.remark.speech.words
}

fn listed(wanted: fn(Sound) -> Bool) -> Text {
  names = Sound.all.filter(wanted).map(sound => sound.spelling)
  if names.is_empty() { "none" } else { names.join(", ") }
}

fn findings(left: Exhibit, right: Exhibit) -> List<Text> {
  if is_alike(left, right) {
    return [
      "The two remarks muffle alike, and have grown the same frost, twig for twig.",
      "Each runs to {metres(left.frost.twigs())} m.",
      "Any difference in meaning is a matter between the subject and the subject's conscience. "
        + "The gatepost takes no view.",
    ]
  }

  [
    "The gatepost can tell these remarks apart, though the rescue party could not.",
    "The left grew {metres(left.frost.twigs())} m of frost, and the right "
      + "{metres(right.frost.twigs())} m.",
    "Sounds in common: {listed(sound => left.has(sound) and right.has(sound))}.",
    "Only on the left: {listed(sound => left.has(sound) and not right.has(sound))}.",
    "Only on the right: {listed(sound => right.has(sound) and not left.has(sound))}.",
    "Neither remark was of any help.",
  ]
}

// A pair of bars for each sound, as tall as the number of twigs that it grew on each gate.
fn tally(left: Exhibit, right: Exhibit) -> Html {
  heard = Sound.all.filter(sound => left.has(sound) or right.has(sound))
  counts = heard.map(sound => (left.frost.twig_count(sound), right.frost.twig_count(sound)))
  tallest = counts.map(((a, b)) => max(a, b)).max() else panic("a speech has a sound")
  pitch = 1270.0 / F64(heard.size)
  var marks: List<Html> = [
    pen.box(:blank, spot(0.0, 0.0), spot(1310.0, 164.0)),
    label("TWIGS GROWN BY EACH SOUND", spot(16.0, 24.0), 15.0, :bold),
    label("solid: left · open: right", spot(1294.0, 23.0), 12.0, :quiet, :end),
    pen.line(:thin, [spot(20.0, 134.0), spot(1290.0, 134.0)]),
  ]
  for index, sound in heard {
    foot = spot(20.0 + pitch * (F64(index) + 0.5), 134.0)
    marks.push(label(sound.spelling, foot + spot(0.0, 20.0), 15.0, :bold, :middle))
    marks.push(bar(:solid, foot - spot(15.5, 0.0), counts[index].0, tallest))
    marks.push(bar(:medium, foot + spot(15.5, 0.0), counts[index].1, tallest))
  }

  Html.join(marks)
}

fn bar(ink: Ink, foot: Spot, count: Int, tallest: Int) -> Html {
  if count == 0 { return "" }
  height = 82.0 * F64(count) / F64(tallest)
  size = min(9.5, 29.0 / pen.width_of("{count}", 1.0))  // The next bar's figure is 31 away.
  Html.join([
    pen.box(ink, foot - spot(11.0, height), spot(22.0, height)),
    label("{count}", foot - spot(0.0, height + 5.0), size, :quiet, :middle),
  ])
}
