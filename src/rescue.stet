// Sheet 2, on which lukewarm water melts a channel through the sentence.
import markup
import ./elevation
import ./exhibit { Exhibit }
import ./frost { Frost }
import ./inspector { metres }
import ./lens
import ./losses { MeantWord, MuffledWord }
import ./pen { label, path }
import ./plane { spot, spot_of }
import ./quoting
import ./section { Section }
import ./sheet { TitleBlock }
import ./tongue
import ./twigs { Point, Twig, units_per_mm }
import ./water { Channel, Thaw }

const section_room = spot(1310.0, 294.0)

// What the water does to a frost. It holds nothing of what was typed, so remarks that muffle alike
// are rescued alike. Only `draw` adds the typed words.
pub data Rescue { frost: read Frost, channel: Channel, thaw: Thaw }

pub fn Rescue.new(frost: Frost) -> Rescue {
  channel = water.run(frost.seed)
  thaw = channel.melt(frost.twigs())
  Rescue { frost, channel, thaw }
}

pub fn Rescue.muffled_words(self) -> List<MuffledWord> {
  losses.by_muffled_word(@frost, @thaw.melted)
}

pub fn Rescue.section(self) -> Section { Section(@muffled_words(), section_room) }

pub fn draw(exhibit: Exhibit) -> Text {
  Exhibit { remark, frost } = exhibit
  block = TitleBlock {
    title: "THE RESCUE",
    subject: remark.speech.text(),
    number: "2 of 2",
    seed: frost.seed,
  }

  rescue = Rescue(frost)
  steps = method(rescue.thaw, losses.by_meant_word(remark, frost, rescue.thaw.melted))
  margin = inspector.margin("METHOD OF RESCUE", steps, "RELEASED", 566.0, 440.0)
  sheet.document(block, [
    sheet.heading(remark, 70.0, 1030.0),
    rescue.views(),
    pen.placed(rescue.section().draw(remark), spot(40.0, 1080.0)),
    pen.placed(margin, spot(sheet.column_left + 20.0, 760.0)),
  ])
}

// The gate with the water running over it, and the details of the channel's banks.
pub fn Rescue.views(self) -> Html {
  Rescue { frost, channel, thaw } = self

  // One detail looks at the bank above the tongue, and one at the bank below it.
  watched = [("E", bank_near(channel, 345.0)), ("F", bank_near(channel, 680.0))]
  view = Html.join([
    elevation.ironwork(),
    thawed(frost, channel, thaw, 1.0),
    current(channel),
    jug(),
    tongue.freed(),
    tongue.owner(),
    Html.join(watched.map(((letter, centre)) => lens.ring(letter, spot_of(centre)))),
  ])
  Html.join([
    pen.placed(view, spot(50.0, 140.0)),
    pen.caption("ELEVATION, DURING RESCUE", "melted frost is shown faintly", spot(720.0, 1040.0)),
    Html.join(List.filled_by(watched.size, row => {
      (letter, centre) = watched[row]
      pair = before_and_after(frost, channel, letter, centre)
      pen.placed(pair, spot(1475.0, 200.0 + 345.0 * F64(row)))
    })),
  ])
}

fn bank_near(channel: Channel, level: F64) -> Point {
  pool = channel.pools.min_by(pool => (spot_of(pool.centre).y - level).abs())
    else panic("a channel has pools")
  Point { x: pool.centre.x - pool.radius / 2, y: pool.centre.y }
}

fn before_and_after(frost: Frost, channel: Channel, letter: Str, centre: Point) -> Html {
  seen = lens.in_field(frost.twigs(), centre)
  before = elevation.branches(frost.speech, seen, "own", 0.7)
  after = thawed(frost, channel, channel.melt(seen), 0.7)
  Html.join([
    lens.view(before, spot_of(centre), letter, "before"),
    pen.placed(lens.view(after, spot_of(centre), letter, "after"), spot(310.0, 0.0)),
  ])
}

// The pools are outlined and then filled, which leaves only the outline of the whole channel.
fn thawed(frost: Frost, channel: Channel, thaw: Thaw, stroke_scale: F64) -> Html {
  var pools = ""
  for pool in channel.pools {
    radius = F64(pool.radius) / F64(units_per_mm)
    arc = "a{radius} {radius} 0 0 0"
    pools.add(
      "M{pen.pair(spot_of(pool.centre))}m{-radius} 0{arc} {2.0 * radius} 0{arc} {-2.0 * radius} 0"
    )
  }

  Html.join([
    path(:medium, pools),
    path(:pool, pools),
    elevation.branches(frost.speech, thaw.melted, "melted", stroke_scale),
    elevation.branches(frost.speech, thaw.standing, "standing", stroke_scale),
  ])
}

// Arrows down the middle of the stream, and the puddle that it ends in.
fn current(channel: Channel) -> Html {
  var marks: List<Html> = [path(:water, "M205 860q10 13 95 13t110 -13Z")]
  for at in 6..channel.course.size - 8 by 20 {
    marks.push(pen.arrow(channel.course[at], channel.course[at + 7]))
  }

  Html.join(marks)
}

// The jug is drawn upright, with its lip at the origin, and then tipped over the top bar.
fn jug() -> Html {
  upright = Html.join([
    path(:medium, "M-78 14c-42 -8 -44 62 -6 66M-78 24c-28 -4 -30 42 -5 46"),
    path(:blank, "M0 0q-14 12 -14 30q14 40 4 76h-70q-10 -36 3 -76l-2 -28Z"),
    path(:thin, "M-62 48h22M-62 62h12M-62 76h22M-62 90h12"),
  ])
  tipped: Html = "<g transform=\"rotate(68)\">{upright}</g>"
  lip = water.jug_lip
  Html.join([
    pen.placed(tipped, lip),
    label("WATER, LUKEWARM", lip - spot(135.0, 6.0), 13.0, :bold, :end),
    label("37 °C, tested on an elbow", lip + spot(-135.0, 12.0), 12.0, :quiet, :end),
  ])
}

fn method(thaw: Thaw, words: [MeantWord]) -> List<Text> {
  var steps: List<Text> = [
    "Tell the subject not to pull. The subject has already pulled.",
    "Pour lukewarm water on the far end of the top bar, so that the remark is taken back "
      + "in the reverse order to that in which it was made. On no account use tea.",
    "The channel melts {metres(thaw.melted)} m of frost, and leaves {metres(thaw.standing)} m "
      + "standing as a warning to others.",
  ]
  if losses.heaviest(words) is some(worst) {
    steps.push(
      "The heaviest loss is {quoting.word(worst.typed)}, at {worst.loss.melted.with_commas()} "
        + "of its {worst.loss.grown.with_noun("twig", "twigs")}. It is not expected to be missed."
    )
  }

  steps.push("Withdraw the tongue gently, and return it to its owner.")
  steps.push("Ask the subject to repeat the remark. The subject now says that it was nothing.")
  steps
}
