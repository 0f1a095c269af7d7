// Magnified views of the frost, each of which shows off one sound.
import markup
import ./callouts { middle_of, prominent_twigs }
import ./elevation
import ./frost { Frost }
import ./muffle { Remark }
import ./pen { circle, label }
import ./plane { distance, spot, toward }
import ./sounds { Sound }
import ./tongue
import ./twigs { Twig, units_per_mm }

pub type Letter = a | b | c | d

fn Letter.text(self) -> Text { @name.upper_ascii() }

// The view is centred on the middle of `twig`.
pub data Detail { letter: Letter, twig: Twig }

const magnification = 3
const field_radius = 44  // in millimetres on the gate
const lens_radius = F64(field_radius * magnification)

// Returns a detail for each letter, as far as there's frost for them. No two overlap.
pub fn choose(frost: Frost, letters: [Letter]) -> List<Detail> {
  subjects = by_variety(frost)
  var chosen = List<Detail>()
  for index, letter in letters {
    if subjects.is_empty() { break }
    twig = best_view(frost, subjects[index % subjects.size], chosen) else continue
    chosen.push(Detail { letter, twig })
  }

  chosen
}

// The sounds that grew anything, with one of each family before a second of any.
fn by_variety(frost: Frost) -> List<Sound> {
  grown = frost.speech.first_uses()
    .map(position => frost.speech.spoken[position].sound)
    .filter(sound => frost.twigs().any(twig => frost.sound_of(twig) == sound))
  grown.sorted_by(sound => grown.first_where(other => other.family == sound.family) != sound)
}

// Tries a sample of the sound's twigs, for the one with most of that sound's frost around it.
fn best_view(frost: Frost, sound: Sound, taken: [Detail]) -> Twig? {
  own = frost.twigs().filter(twig => frost.sound_of(twig) == sound)
  free = prominent_twigs(frost, sound).filter(twig => {
    taken.all(detail => distance(middle_of(twig), middle_of(detail.twig)) > 2.5 * F64(field_radius))
  })

  sample = free.chunks(free.size / 100 + 1).map(chunk => chunk[0])
  sample.max_by(centre => own.count(twig => is_in_field(twig, centre, 0)))
}

fn is_in_field(twig: Twig, centre: Twig, margin: u8) -> Bool {
  twig.is_within((field_radius + Int(margin)) * units_per_mm, centre.tip)
}

// The ring that marks the detail on the elevation.
pub fn Detail.ring(self) -> Html {
  centre = middle_of(@twig)
  tag = centre + toward(45.0) * (F64(field_radius) + 9.0)
  Html.join([
    circle(:halo, centre, F64(field_radius)),
    circle(:medium, centre, F64(field_radius)),
    pen.box(:blank, tag - spot(10.0, 10.0), spot(20.0, 20.0)),
    label(@letter.text(), tag + spot(0.0, 5.0), 14.0, :bold, :middle),
  ])
}

// Draws the detail around the origin. The frost of other sounds is dimmed.
pub fn Detail.view(self, remark: Remark, frost: Frost) -> Html {
  sound = frost.sound_of(@twig)
  seen = frost.twigs().filter(twig => is_in_field(twig, @twig, 4))
  scene = Html.join([elevation.featuring(frost, seen, sound, 0.7), tongue.outline()])
  scale = F64(magnification)
  origin = spot(0.0, 0.0)
  lens: Html = """
    <clipPath id="lens{Int(@letter)}"><circle r="{lens_radius}"/></clipPath>
    <g clip-path="url(#lens{Int(@letter)})">{pen.placed(scene, middle_of(@twig) * -scale, scale)}</g>
    """
  Html.join([
    circle(:iron, origin, lens_radius),
    lens,
    circle(:heavy, origin, lens_radius),
    callouts.balloon(remark, @twig, origin, toward(-42.0) * (lens_radius + 26.0)),
    pen.caption(
      "DETAIL {@letter.text()}",
      "{sound.family.title}, ×{magnification}",
      spot(0.0, lens_radius + 26.0),
    ),
  ])
}
