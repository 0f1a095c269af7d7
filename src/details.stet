// Magnified views of the frost, each of which shows off one sound.
import markup
import ./callouts { middle_of, own_twigs, prominent_twigs }
import ./elevation
import ./frost { Frost }
import ./lens
import ./muffle { Remark }
import ./plane { Patch, distance, spot, toward }
import ./sounds { Sound }
import ./tongue
import ./twigs { Twig }

// The view is centred on the middle of `twig`.
pub data Detail { letter: Text, twig: Twig }

// Returns a detail for each letter, as far as there's frost for them. No two overlap.
pub fn choose(frost: Frost, letters: [Text]) -> List<Detail> {
  subjects = by_variety(frost)
  var chosen = List<Detail>()
  for index, letter in letters {
    if subjects.is_empty() { break }
    twig = best_view(frost, subjects[index % subjects.size], chosen) else continue
    chosen.push(Detail { letter, twig })
  }

  chosen
}

// The sounds that grew anything, with one of each family before a second of any.
fn by_variety(frost: Frost) -> List<Sound> {
  grown = frost.speech.first_uses()
    .map(position => frost.speech.spoken[position].sound)
    .filter(sound => frost.twig_count(sound) > 0)
  grown.sorted_by(sound => grown.first_where(other => other.family == sound.family) != sound)
}

// Tries a sample of the sound's twigs, for the one with most of that sound's frost around it.
fn best_view(frost: Frost, sound: Sound, taken: [Detail]) -> Twig? {
  own = own_twigs(frost, sound)
  free = prominent_twigs(frost, sound).filter(twig => {
    taken.all(
      detail => distance(middle_of(twig), middle_of(detail.twig)) > 2.5 * F64(lens.field_radius)
    )
  })

  sample = free.chunks(free.size / 100 + 1).map(chunk => chunk[0])
  sample.max_by(centre => lens.in_field(own, centre.tip).size)
}

pub fn Detail.ring(self) -> Html { lens.ring(@letter, middle_of(@twig)) }

pub fn Detail.tag(self) -> Patch { lens.tag_of(middle_of(@twig)) }

// Draws the detail around the origin. The frost of other sounds is dimmed.
pub fn Detail.view(self, remark: Remark, frost: Frost) -> Html {
  sound = frost.sound_of(@twig)
  seen = lens.in_field(frost.twigs(), @twig.tip)
  scene = Html.join([elevation.featuring(frost.speech, seen, sound, 0.7), tongue.outline()])
  Html.join([
    lens.view(scene, middle_of(@twig), @letter, sound.family.title),
    callouts.balloon(remark, @twig, spot(0.0, 0.0), toward(-42.0) * (lens.radius + 26.0)),
  ])
}
