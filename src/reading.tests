// Reads a sheet, or a piece of one, back from its SVG, for tests to check.
import ./frost { Frost }
import ./plane { Spot, spot }
import ./sounds { Sound }
import ./specimen { Specimen }
import ./twigs { Point }

fn after(text: Str, before: Str) -> Str {
  from text

  text.cut_text(before).1 else panic("the SVG has no {before}")
}

fn between(text: Str, before: Str, end: Str) -> Str {
  from text

  after(text, before).cut_text(end).0
}

// Each piece of `svg` that follows an `opening`, as far as the next `end`.
fn each_between(svg: Str, opening: Str, end: Str) -> List<Str> {
  pieces = svg.split_text(opening).list()
  pieces[1..].map(piece => piece.cut_text(end).0)
}

fn attribute(tag: Str, name: Str) -> Str { between(tag, " {name}=\"", "\"") }

fn number_in(text: Str) -> F64 { text.to_float() else panic("{text} isn't a number") }

fn spot_in(pair: Str) -> Spot {
  spot(number_in(pair.cut(' ').0), number_in(after(pair, " ")))
}

fn spot_at(tag: Str, x: Str, y: Str) -> Spot {
  spot(number_in(attribute(tag, x)), number_in(attribute(tag, y)))
}

// All that follows the line of lettering that starts with `wording`, to the end of its group.
pub fn rest_of_group(svg: Str, wording: Str) -> Str {
  after(between(svg, ">{wording}", "</g>"), "\n")
}

// A line of lettering. `text` is still escaped, and `at` is its anchor on the baseline.
pub data Lettering { text: Text, face: Text, at: Spot, size: F64 }

// Blank lines are left out.
pub fn lettering_in(svg: Str) -> List<Lettering> {
  lines = each_between(svg, "<text", "</text>").map(tag => Lettering {
    text: after(tag, ">"),
    face: attribute(tag, "class"),
    at: spot_at(tag, "x", "y"),
    size: number_in(attribute(tag, "font-size")),
  })

  lines.filter(line => not line.text.is_empty())
}

// All the lettering, in order, with a space between its lines.
pub fn wording_in(svg: Str) -> Text { lettering_in(svg).map(line => line.text).join(" ") }

// The lines of SVG that draw anything or say where a detail looks, without the lettering.
pub fn linework_in(svg: Str) -> List<Text> {
  kept = svg.lines().filter(line => ["<path", "<circle", "#lens"].any(mark => line.contains(mark)))
  kept.map(line => copy line)
}

// The frost on each elevation, as it's written in the SVG.
pub fn frost_in(svg: Str) -> List<Text> {
  each_between(svg, "<g class=\"frost\"", "</g>\n</g>").map(frost => copy frost)
}

// A callout as a reader finds it. `dot` is a place on the gate.
pub data Callout { dot: Spot, sound: Text, word: Text }

pub fn callouts_in(svg: Str) -> List<Callout> {
  pieces = svg.split_text("<g class=\"callout\">").list()
  List.filled_by(pieces.size - 1, at => {
    marks = pieces[at + 1].cut_text("</g>").0
    var dot = spot_at(between(marks, "<circle class=\"solid\"", "/>"), "cx", "cy")

    // A detail's callout follows its lens, and points into the magnified view.
    if pieces[at].cut_text("url(#lens)").1 is some(view) {
      dot = (dot - spot_in(between(view, "translate(", ")"))) / 3.0
    }

    name = lettering_in(marks).first_where(line => line.face == "bold") else panic("it has a name")
    Callout { dot, sound: name.text, word: between(marks, "“", "”") }
  })
}

// A twig as it's drawn, in tenths of a millimetre. `sound` is the spelling that it's filed under.
pub data Stroke { root: Point, tip: Point, sound: Text, is_dim: Bool }

// The strokes of the specimen that's beside this sound's name.
pub fn specimen_in(svg: Str, sound: Sound) -> List<Stroke> {
  var groups = List<Str>(), is_in_legend = false
  var strokes = List<Stroke>(), frames = Set<Text>()
  for tag in svg.split('<') {
    if tag.starts_with("g ") or tag.starts_with("g>") { groups.push(tag.trim()) }
    if tag.starts_with("/g>") { _ = groups.pop() }
    if tag.ends_with(">LEGEND: THE GRAMMAR") { is_in_legend = true }
    if not is_in_legend { continue }

    if tag.starts_with("path stroke-width") {
      [.., layer, filed] = groups else panic("a twig is in a layer, under its sound")
      expect_upright(groups[..groups.size - 2], layer, filed)
      frames.add(groups[..groups.size - 2].join(""))
      strokes.append(strokes_of(tag, between(filed, "sound-", "\""), layer.contains("dim")))
    } else if tag.starts_with("text class=\"bold\"") {
      if tag.ends_with(">{sound.spelling}") {
        expect frames.size <= 1  // The parts of a specimen are all placed alike.
        return strokes
      }

      strokes = []
      frames = Set()
    }
  }

  panic("the legend has no entry for {sound.spelling}")
}

// The groups around a twig may move it and scale it evenly, but not turn, stretch or mirror it.
fn expect_upright(frame: [Str], layer: Str, filed: Str) {
  for group in frame {
    (offset, scale) = (between(group, "translate(", ")"), between(group, "scale(", ")"))
    expect group == "g transform=\"translate({offset}) scale({scale})\">"
    expect scale.to_float() is some(factor) and factor > 0.0
  }

  expect ["own", "dim"].any(role => layer == "g class=\"{role}\" transform=\"scale(0.1)\">")
  expect Sound.all.any(sound => filed == "g class=\"sound-{sound.spelling}\">")
}

fn strokes_of(path: Str, sound: Str, is_dim: Bool) -> List<Stroke> {
  (width, commands) = (attribute(path, "stroke-width"), attribute(path, "d"))
  expect path.trim() == "path stroke-width=\"{width}\" d=\"{commands}\"/>"
  expect width.to_float() is some(thickness) and thickness > 0.0

  var strokes = List<Stroke>()
  for run in commands.split('M').filter(run => not run.is_empty()) {
    pairs = run.split('l').map(pair => pair.words().filter_map(number => number.to_int()))
    var root = Point { x: pairs[0][0], y: pairs[0][1] }
    for pair in pairs[1..] {
      tip = Point { x: root.x + pair[0], y: root.y + pair[1] }
      strokes.push(Stroke { root, tip, sound, is_dim })
      root = tip
    }
  }

  strokes
}

// The legend in `svg` draws each twig of each specimen once, and dims just those of other sounds.
pub fn expect_specimens_drawn(svg: Str, frost: Frost) {
  for position in frost.speech.first_uses() {
    own = frost.speech.spoken[position].sound
    grown = Specimen.of(frost, position).twigs().map(twig => {
      sound = frost.speech.spoken[twig.spoken].sound
      Stroke { root: twig.root, tip: twig.tip, sound: sound.spelling, is_dim: sound != own }
    })

    drawn = specimen_in(svg, own)
    expect drawn.size == grown.size and Set.of(drawn) == Set.of(grown)
  }
}

// Each bracket is the corners of its line, from left to right.
pub data Section {
  percentages: List<Lettering>,
  quotes: List<Lettering>,
  brackets: List<List<Spot>>,
}

pub fn section_markup(svg: Str) -> Str { rest_of_group(svg, "SECTION THROUGH THE SENTENCE") }

// The line of SVG that draws each of the section's brackets.
pub fn bracket_markup(svg: Str) -> List<Str> {
  section_markup(svg).lines().filter(line => line.starts_with("<path class=\"medium\""))
}

pub fn section_in(svg: Str) -> Section {
  lettering = lettering_in(section_markup(svg))
  Section {
    percentages: lettering.filter(line => line.text.ends_with("%")),
    quotes: lettering.filter(line => line.text.starts_with("“")),
    brackets: bracket_markup(svg)
      .map(path => between(path, " d=\"M", "\"").split('L').map(spot_in)),
  }
}

pub fn takes_in(bracket: [Spot], percentage: Lettering) -> Bool {
  bracket[0].x < percentage.at.x < bracket[bracket.size - 1].x
}

pub fn Section.percentages_in(self, bracket: [Spot]) -> List<Text> {
  @percentages.filter(percentage => takes_in(bracket, percentage)).map(inside => inside.text)
}
