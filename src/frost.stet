// Spreads a remark's frost over the gate, by choosing where each crystal starts.
import fnv
import random { Rng }
import ./crystal { Bud, Grower, could_grow }
import ./gate
import ./grammar { Grammar }
import ./muffle { hear }
import ./plane { heading_of, point_of, spot_of, toward }
import ./sites { Site, share_start }
import ./sounds { Breath, Sound, Speech }
import ./thicket { Thicket }
import ./twigs { Coordinate, Twig, is_inked_apart, stays_off }
import ./word_list { WordList }

// `fronts` has how far from the tongue each breath got, in millimetres.
pub type Frost {
  pub readonly speech: Speech,
  pub readonly grammar: Grammar,
  pub readonly seed: u64,
  pub readonly fronts: List<F64>,
  thicket: Thicket,
}
  // No twig is put down to a sound that wasn't spoken, or whose rule in the legend can't grow.
  claim every twig in @thicket.twigs { could_grow(@speech, @grammar, twig.spoken) }

pub fn Frost.twigs(self) -> [Twig] {
  // The twigs that every sheet is given never cross, or run into each other's ink.
  claim every later in 0..result.size {
    every earlier in 0..later {
      stays_off(result[later], result[earlier]) and is_inked_apart(result[later], result[earlier])
    }
  }

  @thicket.twigs
}

pub fn Frost.sound_of(self, twig: Twig) -> Sound { @speech.spoken[twig.spoken].sound }

pub fn Frost.twig_count(self, sound: Sound) -> Int {
  @twigs().count(twig => @sound_of(twig) == sound)
}

// A size of crystal: its first step in millimetres, and the bare iron it needs, in a twig's units.
data Tier { step: F64, room: Coordinate }

const large = Tier { step: 14.0, room: 520 }
const medium = Tier { step: 9.5, room: 260 }
const small = Tier { step: 6.0, room: 130 }
const feather = Tier { step: 8.5, room: 60 }

pub fn grow(speech: Speech, grammar: Grammar, seed: u64) -> Frost uses nothing {
  dice = i128(seed) * (1 << 32) + i128(fnv.hash_32(speech.text()))
  var rng = random.stream(dice, 0)
  all_sites = sites.scatter(speech, edit rng)
  var sower = Sower {
    speech,
    sites: all_sites,
    grower: Grower(speech, grammar, random.stream(dice, 1)),
    rng,
  }

  sower.ring_the_tongue()

  // Each different sound gets a crystal while there's still room, however long the speech is.
  for position in speech.first_uses() { sower.introduce(position) }

  // Large crystals go first, so that small ones fill the gaps between them.
  for breath in speech.breaths { sower.sow_faces(breath, large) }
  for breath in speech.breaths { sower.feather_edges(breath) }
  for breath in speech.breaths { sower.sow_faces(breath, medium) }
  for breath in speech.breaths { sower.sow_faces(breath, small) }

  fronts = speech.breaths.map(breath => all_sites[max(sower.share_start(breath.end), 1) - 1].range)
  Frost { speech, grammar, seed, fronts, thicket: sower.grower.thicket }
}

// Sentences that muffle to the same words grow identical frost from the same seed and rules,
// whichever word list each was heard with.
pub proof fn alike_sentences_grow_alike(
  one: Str,
  other: Str,
  lists: [WordList; 2],
  grammar: Grammar,
  seed: u64,
) {
  claim if hear(one, lists[0]) returns first and hear(other, lists[1]) returns second {
    if first.speech.words == second.speech.words {
      identical(grow(first.speech, grammar, seed), grow(second.speech, grammar, seed))
    }
  }
}

type Sower { speech: read Speech, sites: [Site], grower: Grower, rng: Rng }

fn Sower.share_start(self, position: Size) -> Int {
  share_start(position, @speech.spoken.size, @sites.size)
}

// The positions of the sites that this breath reaches and no earlier one did.
fn Sower.band(self, breath: Breath) -> List<Int> {
  first = @share_start(breath.first)
  List.filled_by(@share_start(breath.end) - first, offset => first + offset)
}

// The first breath bursts from the tip of the tongue, mirrored about its middle.
fn Sower.ring_the_tongue(edit self) {
  count = @speech.breaths[0].end
  var seeds = List<Bud>()
  for ray in -3..=3 {
    heading = 42.0 * F64(ray)
    rim = gate.contact + toward(heading) * (gate.tongue_radius + 8.0)
    seeds.push(Bud {
      at: point_of(rim) else panic("the tongue is on the gate"),
      heading,
      step: if ray.abs() == 2 { 24.0 } else { 16.0 },
      spoken: (ray.abs() - 2).floor_mod(count),
      hand: if ray < 0 { -1.0 } else { 1.0 },
    })
  }

  @grower.grow(seeds)
}

// Gives the sound at `position` a crystal as near to its share of the sites as there's room, and
// as large. One that's blocked at its first step, as by the ground, doesn't count.
fn Sower.introduce(edit self, position: Size) {
  middle = (@share_start(position) + @share_start(position + 1)) / 2
  nearest_first =
    List.filled_by(@sites.size, index => index).sorted_by(index => (index - middle).abs())
  twigs_before = @grower.thicket.twigs.size
  for tier in [large, medium, small] {
    for index in nearest_first {
      site = @sites[index]
      if site.footing is :face(grain) and @has_room(site, tier) {
        @plant(site, grain, position, tier)
        if @grower.thicket.twigs.size > twigs_before { return }
      }
    }
  }
}

fn Sower.has_room(self, site: Site, tier: Tier) -> Bool {
  @grower.thicket.is_bare(site.at, tier.room)
}

fn Sower.sow_faces(edit self, breath: Breath, tier: Tier) {
  var band = @band(breath)
  @rng.shuffle(edit band)
  for index in band {
    site = @sites[index]
    if site.footing is :face(grain) and @has_room(site, tier) {
      @plant(site, grain, @rng.between(breath.first, breath.end - 1), tier)
    }
  }
}

// A fern or a feather grows along the iron, away from the tongue. Other sounds make stars.
fn Sower.plant(edit self, site: Site, grain: F64, spoken: Size, tier: Tier) {
  is_downwind = toward(grain).dot(spot_of(site.at) - gate.contact) >= 0.0
  heading = grain + (if is_downwind { 0.0 } else { 180.0 }) + 44.0 * (@rng.float() - 0.5)
  step = tier.step * (0.85 + 0.3 * @rng.float())
  hand = if @rng.chance(0.5) { 1.0 } else { -1.0 }
  arms = match @speech.spoken[spoken].sound.family {
    :long_vowel | :huff => 1
    :grunt | :glide => 3
    :short_vowel | :hum => 6
  }

  @grower.grow(List.filled_by(arms, arm => {
    Bud { at: site.at, heading: heading + F64(360 * arm / arms), step, spoken, hand }
  }))
}

// If the breath has a huff, it stands feathers on the edges, leaning away from the tongue.
fn Sower.feather_edges(edit self, breath: Breath) {
  huff = @speech.spoken[breath.first..breath.end].find_where(spoken => spoken.sound.family is :huff)
    else return
  for index in @band(breath) {
    site = @sites[index]
    if site.footing is :edge(outward) and @has_room(site, feather) {
      wind = (spot_of(site.at) - gate.contact) / site.range
      heading = heading_of(outward + wind * 0.8) + 16.0 * (@rng.float() - 0.5)
      @grower.grow([Bud { at: site.at, heading, step: feather.step, spoken: breath.first + huff }])
    }
  }
}
