// The gate and its frost, seen from the front. One unit of the drawing is a millimetre.
import markup
import ./frost { Frost }
import ./gate
import ./pen { circle, line, pair }
import ./plane { spot }
import ./sounds { Sound }
import ./twigs { Point, Twig, Weight, units_per_mm }

pub fn ironwork() -> Html {
  var marks = gate.parts.map(part => pen.polygon(:iron, part.corners))
  for y in gate.hinge_levels {
    for x in [412.0, 545.0, 660.0, 770.0] { marks.push(circle(:iron, spot(x, y), 8.0)) }
    marks.push(pen.path(:faint, "M455 {y - 22.0}h40M455 {y + 22.0}h40"))
  }

  var hatching = ""
  for x in 120..1250 by 14 { hatching.add("M{x} {gate.ground}l-11 13") }
  marks.push(pen.path(:faint, hatching))
  marks.push(line(:medium, [spot(100.0, gate.ground), spot(1250.0, gate.ground)]))
  Html.join(marks)
}

// The tongue is broken off at the left, as its owner isn't part of the works.
pub fn tongue() -> Html {
  radius = gate.tongue_radius
  start = spot(gate.tongue_start, gate.contact.y)
  outline = "M{pair(start - spot(0.0, radius))}H{gate.contact.x}"
    + "a{radius} {radius} 0 0 1 0 {2.0 * radius}H{start.x}v-16l-6 -5l12 -6l-6 -5Z"
  Html.join([pen.path(:blank, outline), line(:thin, [start + spot(18.0, 0.0), gate.contact])])
}

// Draws `shown`, which are some of the frost's twigs, in a group for each sound.
pub fn branches(frost: Frost, shown: [Twig], role: Str, stroke_scale: F64 = 1.0) -> Html {
  var groups = List<Html>()
  for sound in Sound.all {
    own = shown.filter(twig => frost.sound_of(twig) == sound)
    if own.is_empty() { continue }
    strokes: List<Html> = Weight.all.map(weight => {
      commands = path_commands(own.filter(twig => twig.weight() == weight))
      "<path stroke-width=\"{pen.number(F64(weight.width) * stroke_scale)}\" d=\"{commands}\"/>\n"
    })

    groups.push("<g class=\"sound-{sound.spelling}\">\n{strokes}</g>\n")
  }

  "<g class=\"{role}\" transform=\"scale({1.0 / F64(units_per_mm)})\">\n{groups}</g>\n"
}

fn path_commands(run: [Twig]) -> Text {
  var commands = "", pen_at: Point? = none
  for twig in run {
    if pen_at != twig.root { commands.add("M{twig.root.x} {twig.root.y}") }
    commands.add("l{twig.tip.x - twig.root.x} {twig.tip.y - twig.root.y}")
    pen_at = twig.tip
  }

  commands
}
