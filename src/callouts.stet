// Balloons that name the sound that grew a branch.
import markup
import unicode
import ./frost { Frost }
import ./muffle { Remark }
import ./pen { circle, label, line }
import ./plane { Spot, distance, spot, spot_of }
import ./sounds { Sound }
import ./twigs { Twig }

// A callout doesn't store a name. That's read from the twig when it's drawn.
pub data Callout { twig: Twig, balloon: Spot }

const balloon_radius = 17.0

// Places in the open air around the gate. There are at least as many as there are sounds.
const balloon_spots: List<Spot> = [
  (90, 90),
  (90, 170),
  (90, 640),
  (90, 720),
  (90, 800),
  (630, 76),
  (730, 76),
  (840, 76),
  (950, 76),
  (1060, 76),
  (1170, 62),
  (650, 326),
  (745, 326),
  (840, 326),
  (880, 574),
  (975, 574),
  (1070, 574),
  (660, 808),
  (780, 808),
  (900, 808),
  (1020, 808),
].map(((x, y)) => spot(F64(x), F64(y)))

// The sound's heavier twigs, which a reader can pick out from the frost around them.
pub fn prominent_twigs(frost: Frost, sound: Sound) -> List<Twig> {
  claim every twig in result { frost.twigs().has(twig) and frost.sound_of(twig) == sound }
  claim result.is_empty() == not frost.twigs().any(twig => frost.sound_of(twig) == sound)

  own = frost.twigs().filter(twig => frost.sound_of(twig) == sound)
  heaviest = own.max_by(twig => twig.step) else return []
  own.filter(twig => twig.step >= heaviest.step / 2)
}

pub fn middle_of(twig: Twig) -> Spot { spot_of(twig.root).mix(spot_of(twig.tip), 0.5) }

fn Callout.length(self) -> F64 { distance(@balloon, middle_of(@twig)) }

// Returns a callout for each different sound that grew anything.
pub fn arrange(frost: Frost) -> List<Callout> {
  var free = copy balloon_spots, chosen = List<Callout>()
  for position in frost.speech.first_uses() {
    options = prominent_twigs(frost, frost.speech.spoken[position].sound)
      .flat_map(twig => free.map(balloon => Callout { twig, balloon }))
    best = options.min_by(option => option.length() - F64(option.twig.step)) else continue
    free.retain(balloon => balloon != best.balloon)
    chosen.push(best)
  }

  untangle(edit chosen)
  chosen
}

// Two leaders that cross get shorter if they trade balloons, so this trades until none would.
fn untangle(edit chosen: List<Callout>) {
  var has_traded = true
  while has_traded {
    has_traded = false
    for i in 0..chosen.size {
      for j in 0..i {
        one = Callout { ..chosen[i], balloon: chosen[j].balloon }
        other = Callout { ..chosen[j], balloon: chosen[i].balloon }
        if one.length() + other.length() < chosen[i].length() + chosen[j].length() - 0.001 {
          chosen[i] = one
          chosen[j] = other
          has_traded = true
        }
      }
    }
  }
}

// `target` is where the middle of the twig is drawn, which a magnified detail moves.
pub fn balloon(remark: Remark, twig: Twig, target: Spot, centre: Spot) -> Html {
  spoken = remark.speech.spoken[twig.spoken]
  word = "“{unicode.truncate(remark.word_behind(twig.spoken), 10)}”"
  word_offset = if target.y > centre.y { -balloon_radius - 7.0 } else { balloon_radius + 15.0 }
  leader = Html.join([line(:halo, [centre, target]), line(:medium, [centre, target])])
  marks = [
    leader,
    circle(:blank, target, 4.5),
    circle(:solid, target, 2.4),
    circle(:blank, centre, balloon_radius),
    label(spoken.sound.spelling, centre + spot(0.0, 5.5), 17.0, :bold, :middle),
    label(word, centre + spot(0.0, word_offset), 12.0, :quiet, :middle),
  ]
  "<g class=\"callout\">\n{Html.join(marks)}</g>\n"
}

pub fn draw(remark: Remark, frost: Frost) -> Html {
  Html.join(arrange(frost).map(callout => {
    balloon(remark, callout.twig, middle_of(callout.twig), callout.balloon)
  }))
}
