import ./sounds { Word }
import ./twigs { Point }

fn frost_of(sentence: Str, seed: u64 = 1) -> Frost {
  grow(muffle.hear(sentence).speech, Grammar.standard(), seed)
}

fn Frost.count_on(self, kind: gate.Kind) -> Int {
  @twigs().count(twig => gate.part_at(spot_of(twig.tip))?.kind == kind)
}

test "sentences that muffle alike grow identical frost from the same seed" {
  expect frost_of("I did it for science").twigs() == frost_of("Eye lit, in for SCIENCE!").twigs()
}

test "a contraction grows the frost of the word that it muffles as" {
  expect frost_of("He’ll say you're Zoë's").twigs() == frost_of("he say your zoe").twigs()
}

test "another seed or another sound grows other frost" {
  expect frost_of("oh", 1).twigs() != frost_of("oh", 2).twigs()
  expect frost_of("oh").twigs() != frost_of("ow").twigs()
}

test "a sound that's spoken once in a long speech still grows a branch" {
  var words = List.filled<Word>(3000, [:ee, :m])
  position = each(0, 1500, 3000)
  for sound in Sound.all { words.insert(position, [sound]) }
  frost = grow(Speech(words), Grammar.standard(), 1)
  expect Set.of(frost.twigs().map(twig => frost.sound_of(twig))).size == Sound.all.size
}

test "each breath's frost lies farther from the tongue than the last one's" {
  frost = frost_of("I did it for science")
  ranges = [0, 1, 2].map(breath => {
    own = frost.twigs().filter(twig => frost.speech.spoken[twig.spoken].breath == breath)
    own.sum(twig => plane.distance(spot_of(twig.tip), gate.contact)) / F64(own.size)
  })

  expect [
    ranges[0],
    frost.fronts[0],
    ranges[1],
    frost.fronts[1],
    ranges[2],
    frost.fronts[2],
  ].is_sorted()
}

test "no frost grows on the tongue" {
  expect frost_of("aah").twigs().all(twig => not gate.is_near_tongue(spot_of(twig.tip), 0.0))
}

test "only huffs hang far off the edges" {
  frost = frost_of("he huffed")
  hanging = frost.twigs().filter(twig => not gate.is_near_iron(spot_of(twig.tip), 21.0))
  expect hanging.size > 100 and hanging.all(twig => frost.sound_of(twig) == :h)
}

// These rules aim one ray of the first breath at the root of the next, which sprouts both ways.
test "no ray from the tongue runs through another" {
  rules = Grammar.rewritten("oh = -78 77% F -86 F\nee = [-42 20% F] +138 20% F")
  frost = grow(muffle.hear("oh ee").speech, rules, 1)
  at_root = frost.twigs().filter(twig => twig.is_within(1, Point { x: 3198, y: 4286 }))
  expect at_root.map(twig => frost.sound_of(twig)) == [:ee, :ee]
}

type Utterance = List<Word> where 1 <= it.size <= 40

fn expect_all_the_iron_frosted(speech: Speech, seed: u64) {
  frost = grow(speech, Grammar.standard(), seed)
  expect frost.count_on(:post) > 3000
  expect frost.count_on(:hinge) > 500 and frost.count_on(:bar) > 2000
  expect Set.of(frost.twigs().map(twig => frost.sound_of(twig)))
    == Set.of(speech.spoken.map(spoken => spoken.sound))
}

test "any speech, from any seed, frosts the post, the hinges and the bars with each of its sounds" (
  words: Utterance,
  seed: u64,
) {
  expect_all_the_iron_frosted(Speech(words), seed)
}

test "any lone sound frosts the post, the hinges and the bars" {
  expect_all_the_iron_frosted(Speech([[each(Sound.all)]]), 1)
}

test "a lone sound frosts all three from any seed" (sound: Sound, seed: u64) {
  expect_all_the_iron_frosted(Speech([[sound]]), seed)
}

// Drawn speeches are short. These have more breaths than the gate has sites, or one endless breath.
test "the longest of speeches, and the longest of words, frost all three" {
  runs: [[Sound]] = [[:h], [:o], [:ee, :g, :m, :w, :ih]]
  sounds = runs[each(0..runs.size)]
  word: Word = List.filled_by(50_000, at => sounds[at % sounds.size])
  words = if each(true, false) { [word] } else { word.map(sound => Word([sound])) }
  expect_all_the_iron_frosted(Speech(words), 2)
}

test "the last sounds of a long word still grow when the first have taken the room" {
  expect_all_the_iron_frosted(Speech([Word(List.filled(3000, Sound.ee) + Sound.all.reversed())]), 1)
}

// Each sound is spoken once, in an order that the seed decides, somewhere in a long drone.
fn expect_heard_over(drone: Sound, before: u8, is_one_word: Bool, seed: u64) {
  var once = copy Sound.all, rng = random.new(seed)
  rng.shuffle(edit once)
  word: Word = List.filled(10 * Int(before), drone) + once + List.filled(1000, drone)
  words = if is_one_word { [word] } else { word.map(sound => Word([sound])) }
  expect_all_the_iron_frosted(Speech(words), seed)
}

test "a fern that's blocked at its first step is sown again" {
  expect_heard_over(:o, 170, false, 2000)
}

test "a sound grows a branch, however small a share of the speech it has" (
  drone: Sound,
  before: u8,
  is_one_word: Bool,
  seed: u64,
) {
  expect_heard_over(drone, before, is_one_word, seed)
}

// A twig may start on older frost, so a crystal that was sown on some could grow across it.
test "a twig starts at a joint, or else on bare iron" {
  var older = Thicket(), joints = Set<Point>()
  for twig in frost_of("He huffed at the gate", each(1, 2)).twigs() {
    expect joints.has(twig.root) or older.is_bare(twig.root, 10)
    expect older.add(twig)
    joints.extend([twig.root, twig.tip])
  }
}
