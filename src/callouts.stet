// Balloons that name the sound that grew a branch.
import markup
import ./frost { Frost }
import ./gate
import ./muffle { Remark }
import ./pen { circle, label, line }
import ./plane { Patch, Spot, disc, distance, spot, spot_of }
import ./quoting { word_letters, word_size }
import ./sounds { Sound }
import ./twigs { Twig }

// A callout doesn't store a name. That's read from the twig when it's drawn.
pub data Callout { twig: Twig, balloon: Spot }

const balloon_radius = 17.0
const dot_radius = 4.5

// Places in the open air around the gate. There are at least as many as there are sounds.
const balloon_spots: List<Spot> = [
  (90, 90),
  (90, 170),
  (90, 640),
  (90, 720),
  (90, 800),
  (630, 76),
  (730, 76),
  (840, 76),
  (950, 76),
  (1060, 76),
  (1170, 62),
  (650, 326),
  (745, 326),
  (840, 326),
  (880, 574),
  (975, 574),
  (1070, 574),
  (660, 808),
  (780, 808),
  (900, 808),
  (1020, 808),
].map(((x, y)) => spot(F64(x), F64(y)))

// Where a balloon may move to if it's in the way.
const spare_spots: List<Spot> = open_air()

fn open_air() -> List<Spot> {
  var spots = List<Spot>()
  for y in 68..=808 by 20 {
    for x in 90..=1170 by 20 {
      at = spot(F64(x), F64(y))
      is_by_owner = at.x < gate.post_left and 170.0 < at.y < 640.0
      if not is_by_owner and not gate.is_near_iron(at, 50.0) { spots.push(at) }
    }
  }

  spots
}

pub fn own_twigs(frost: Frost, sound: Sound) -> List<Twig> {
  claim every twig: Twig {
    result.has(twig) == (frost.twigs().has(twig) and frost.sound_of(twig) == sound)
  }

  frost.twigs().filter(twig => frost.sound_of(twig) == sound)
}

// The sound's heavier twigs, which a reader can pick out from the frost around them.
pub fn prominent_twigs(frost: Frost, sound: Sound) -> List<Twig> {
  claim every twig in result { frost.twigs().has(twig) and frost.sound_of(twig) == sound }
  claim result.is_empty() == not frost.twigs().any(twig => frost.sound_of(twig) == sound)

  own = own_twigs(frost, sound)
  heaviest = own.max_by(twig => twig.step) else return []
  own.filter(twig => twig.step >= heaviest.step / 2)
}

pub fn middle_of(twig: Twig) -> Spot { spot_of(twig.root).mix(spot_of(twig.tip), 0.5) }

fn Callout.length(self) -> F64 { distance(@balloon, middle_of(@twig)) }

// A short leader to a heavy twig is the easiest to follow.
fn Callout.cost(self) -> F64 { @length() - F64(@twig.step) }

fn Callout.leader(self) -> Patch { Patch { from: @balloon, to: middle_of(@twig), radius: 2.5 } }

// The dot, the balloon and the word. There's room for any word, so what was typed can't move them.
fn Callout.marks(self) -> [Patch; 3] {
  target = middle_of(@twig)
  word = word_spot(target, @balloon) - spot(0.0, 0.35 * word_size)
  half = spot(F64(word_letters + 1) * word_size * pen.letter_width / 2.0, 0.0)
  [
    disc(target, dot_radius),
    disc(@balloon, balloon_radius),
    Patch { from: word - half, to: word + half, radius: 0.55 * word_size },
  ]
}

fn Callout.covers(self, patch: Patch) -> Bool {
  @leader().overlaps(patch) or @marks().any(mark => mark.overlaps(patch))
}

// Only leaders may touch each other.
fn Callout.is_clear_of(self, others: [Callout], reserved: [Patch]) -> Bool {
  not reserved.any(patch => @covers(patch)) and not others.any(other => {
    other.marks().any(mark => @covers(mark)) or @marks().any(mark => other.covers(mark))
  })
}

fn options(targets: [Twig], balloons: [Spot]) -> List<Callout> {
  targets.flat_map(twig => balloons.map(balloon => Callout { twig, balloon }))
}

// Returns a callout for each different sound that grew anything. They keep off `reserved`.
pub fn arrange(frost: Frost, reserved: [Patch] = []) -> List<Callout> {
  var free = copy balloon_spots, chosen = List<Callout>()
  for position in frost.speech.first_uses() {
    targets = prominent_twigs(frost, frost.speech.spoken[position].sound)
    best = options(targets, free).min_by(option => option.cost()) else continue
    free.retain(balloon => balloon != best.balloon)
    chosen.push(best)
  }

  untangle(edit chosen)
  for at in 0..chosen.size {
    others = chosen[..at] + chosen[at + 1..]
    if chosen[at].is_clear_of(others, reserved) { continue }
    sound = frost.sound_of(chosen[at].twig)
    chosen[at] = clear_callout(prominent_twigs(frost, sound), others, reserved)
      else clear_callout(own_twigs(frost, sound), others, reserved)
      else continue
  }

  chosen
}

// Its leader only crosses another if it's hemmed in. There may be no clear place at all, as when
// rewritten rules leave two sounds nothing but twigs that are side by side.
fn clear_callout(targets: [Twig], others: [Callout], reserved: [Patch]) -> Callout? {
  sample = targets.chunks(targets.size / 100 + 1).map(chunk => chunk[0])
  options(sample, spare_spots)
    .sorted_by(
      option => (others.any(other => other.leader().overlaps(option.leader())), option.cost())
    )
    .first_where(option => option.is_clear_of(others, reserved))
}

// Two leaders that cross get shorter if they trade balloons, so this trades until none would.
fn untangle(edit chosen: List<Callout>) {
  var has_traded = true
  while has_traded {
    has_traded = false
    for i in 0..chosen.size {
      for j in 0..i {
        one = Callout { ..chosen[i], balloon: chosen[j].balloon }
        other = Callout { ..chosen[j], balloon: chosen[i].balloon }
        if one.length() + other.length() < chosen[i].length() + chosen[j].length() - 0.001 {
          chosen[i] = one
          chosen[j] = other
          has_traded = true
        }
      }
    }
  }
}

// The middle of a quoted word's baseline, on the side of the balloon that's away from its leader.
fn word_spot(target: Spot, centre: Spot) -> Spot {
  centre
    + spot(0.0, if target.y > centre.y { -balloon_radius - 7.0 } else { balloon_radius + 15.0 })
}

// `target` is where the middle of the twig is drawn, which a magnified detail moves.
pub fn balloon(remark: Remark, twig: Twig, target: Spot, centre: Spot) -> Html {
  spoken = remark.speech.spoken[twig.spoken]
  word = quoting.word(remark.word_behind(twig.spoken))
  leader = Html.join([line(:halo, [centre, target]), line(:medium, [centre, target])])
  marks = [
    leader,
    circle(:blank, target, dot_radius),
    circle(:solid, target, 2.4),
    circle(:blank, centre, balloon_radius),
    label(spoken.sound.spelling, centre + spot(0.0, 5.5), 17.0, :bold, :middle),
    label(word, word_spot(target, centre), word_size, :quiet, :middle),
  ]
  "<g class=\"callout\">\n{Html.join(marks)}</g>\n"
}

pub fn draw(remark: Remark, frost: Frost, reserved: [Patch]) -> Html {
  Html.join(arrange(frost, reserved).map(callout => {
    balloon(remark, callout.twig, middle_of(callout.twig), callout.balloon)
  }))
}
