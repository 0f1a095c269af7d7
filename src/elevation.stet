// The gate and its frost, seen from the front. One unit of the drawing is a millimetre.
import markup
import ./frost { Frost }
import ./gate
import ./pen { circle, label, line }
import ./plane { Spot, spot, toward }
import ./sounds { Sound, Speech }
import ./twigs { Point, Twig, Weight, units_per_mm }

pub fn ironwork() -> Html {
  var marks = gate.parts.map(
    part => pen.polygon(if part.kind is :hinge { :fitting } else { :iron }, part.corners)
  )
  for y in gate.hinge_levels {
    for x in [412.0, 545.0, 660.0, 770.0] { marks.push(circle(:iron, spot(x, y), 8.0)) }
    marks.push(pen.path(:faint, "M455 {y - 22.0}h40M455 {y + 22.0}h40"))
  }

  var hatching = ""
  for x in 120..1250 by 14 { hatching.add("M{x} {gate.ground}l-11 13") }
  marks.push(pen.path(:faint, hatching))
  marks.push(line(:medium, [spot(100.0, gate.ground), spot(1250.0, gate.ground)]))
  Html.join(marks)
}

// Draws `shown`, which are twigs that grew from `speech`, in a group for each sound.
pub fn branches(speech: Speech, shown: [Twig], role: Str, stroke_scale: F64 = 1.0) -> Html {
  var groups = List<Html>()
  for sound in Sound.all {
    own = shown.filter(twig => speech.spoken[twig.spoken].sound == sound)
    if own.is_empty() { continue }
    strokes: List<Html> = Weight.all.map(weight => {
      commands = path_commands(own.filter(twig => twig.weight() == weight))
      "<path stroke-width=\"{pen.number(F64(weight.width) * stroke_scale)}\" d=\"{commands}\"/>\n"
    })

    groups.push("<g class=\"sound-{sound.spelling}\">\n{strokes}</g>\n")
  }

  "<g class=\"{role}\" transform=\"scale({1.0 / F64(units_per_mm)})\">\n{groups}</g>\n"
}

// Like `branches`, with the twigs of every sound but `featured` dimmed.
pub fn featuring(speech: Speech, shown: [Twig], featured: Sound, stroke_scale: F64) -> Html {
  dim = shown.filter(twig => speech.spoken[twig.spoken].sound != featured)
  own = shown.filter(twig => speech.spoken[twig.spoken].sound == featured)
  Html.join([
    branches(speech, dim, "dim", stroke_scale),
    branches(speech, own, "own", stroke_scale),
  ])
}

fn path_commands(run: [Twig]) -> Text {
  var commands = "", pen_at: Point? = none
  for twig in run {
    if pen_at != twig.root { commands.add("M{twig.root.x} {twig.root.y}") }
    commands.add("l{twig.tip.x - twig.root.x} {twig.tip.y - twig.root.y}")
    pen_at = twig.tip
  }

  commands
}

// A dashed arc shows how far each breath got, with a running dimension below the ground. A breath
// that would crowd the one before it is left unmarked.
pub fn fronts(frost: Frost) -> Html {
  level = gate.ground + 42.0
  var marks = List<Html>(), last_marked = 0.0
  for index, range in frost.fronts {
    name = "BREATH {index + 1}"
    if range - last_marked < max(76.0, pen.width_of(name, 11.0) + 8.0) { continue }
    arc = List.filled_by(161, degrees => gate.contact + toward(F64(degrees - 80)) * range)
    marks.push(line(:dashed, arc.filter(at => 90.0 < at.y < gate.ground)))

    from = spot(gate.contact.x + last_marked, level)
    to = spot(gate.contact.x + range, level)
    marks.push(line(:faint, [spot(to.x, gate.contact.y), to + spot(0.0, 6.0)]))
    marks.push(pen.arrow(from, to))
    marks.push(label(name, to - spot(4.0, 7.0), 11.0, :plain, :end))
    marks.push(label("R{range.to_fixed(0)}", to + spot(-4.0, 15.0), 11.0, :quiet, :end))
    last_marked = range
  }

  marks.push(line(:faint, [spot(gate.contact.x, gate.ground), spot(gate.contact.x, level + 6.0)]))
  Html.join(marks)
}

// A sheet that draws the `fronts` says this once.
pub fn fronts_note(middle: Spot) -> Html {
  label(
    "An arc is how far a breath carried. Frost may lie beyond it.",
    middle,
    12.0,
    :quiet,
    :middle,
  )
}
