// Reads the legend's specimens and the rescue's section back from SVG, for tests to check.
import ./frost { Frost }
import ./plane { Spot, spot }
import ./sounds { Sound }
import ./specimen { Specimen }
import ./twigs { Point }

// A twig as it's drawn, in tenths of a millimetre. `sound` is the spelling that it's filed under.
pub data Stroke { root: Point, tip: Point, sound: Text, is_dim: Bool }

// The strokes of the specimen that's beside this sound's name.
pub fn specimen_in(svg: Str, sound: Sound) -> List<Stroke> {
  var groups = List<Str>(), is_in_legend = false
  var strokes = List<Stroke>(), frames = Set<Text>()
  for tag in svg.split('<') {
    if tag.starts_with("g ") or tag.starts_with("g>") { groups.push(tag.trim()) }
    if tag.starts_with("/g>") { _ = groups.pop() }
    if tag.ends_with(">LEGEND: THE GRAMMAR") { is_in_legend = true }
    if not is_in_legend { continue }

    if tag.starts_with("path stroke-width") {
      [.., layer, filed] = groups else panic("a twig is in a layer, under its sound")
      expect_upright(groups[..groups.size - 2], layer, filed)
      frames.add(groups[..groups.size - 2].join(""))
      strokes.append(strokes_of(tag, between(filed, "sound-", "\""), layer.contains("dim")))
    } else if tag.starts_with("text class=\"bold\"") {
      if tag.ends_with(">{sound.spelling}") {
        expect frames.size <= 1  // The parts of a specimen are all placed alike.
        return strokes
      }

      strokes = []
      frames = Set()
    }
  }

  panic("the legend has no entry for {sound.spelling}")
}

fn between(text: Str, before: Str, after: Str) -> Str {
  rest = text.cut_text(before).1 else panic("{text} has no {before}")
  rest.cut_text(after).0
}

// The groups around a twig may move it and scale it evenly, but not turn, stretch or mirror it.
fn expect_upright(frame: [Str], layer: Str, filed: Str) {
  for group in frame {
    (offset, scale) = (between(group, "translate(", ")"), between(group, "scale(", ")"))
    expect group == "g transform=\"translate({offset}) scale({scale})\">"
    expect scale.to_float() is some(factor) and factor > 0.0
  }

  expect ["own", "dim"].any(role => layer == "g class=\"{role}\" transform=\"scale(0.1)\">")
  expect Sound.all.any(sound => filed == "g class=\"sound-{sound.spelling}\">")
}

fn strokes_of(path: Str, sound: Str, is_dim: Bool) -> List<Stroke> {
  (width, commands) = (between(path, "width=\"", "\""), between(path, " d=\"", "\""))
  expect path.trim() == "path stroke-width=\"{width}\" d=\"{commands}\"/>"
  expect width.to_float() is some(thickness) and thickness > 0.0

  var strokes = List<Stroke>()
  for run in commands.split('M').filter(run => not run.is_empty()) {
    pairs = run.split('l').map(pair => pair.words().filter_map(number => number.to_int()))
    var root = Point { x: pairs[0][0], y: pairs[0][1] }
    for pair in pairs[1..] {
      tip = Point { x: root.x + pair[0], y: root.y + pair[1] }
      strokes.push(Stroke { root, tip, sound, is_dim })
      root = tip
    }
  }

  strokes
}

// The legend in `svg` draws each twig of each specimen once, and dims just those of other sounds.
pub fn expect_specimens_drawn(svg: Str, frost: Frost) {
  for position in frost.speech.first_uses() {
    own = frost.speech.spoken[position].sound
    grown = Specimen.of(frost, position).twigs().map(twig => {
      sound = frost.speech.spoken[twig.spoken].sound
      Stroke { root: twig.root, tip: twig.tip, sound: sound.spelling, is_dim: sound != own }
    })

    drawn = specimen_in(svg, own)
    expect drawn.size == grown.size and Set.of(drawn) == Set.of(grown)
  }
}

// A line of lettering, and the middle of its baseline.
pub data Lettering { text: Text, at: Spot }

// Each bracket is the corners of its line, from left to right.
pub data Section {
  percentages: List<Lettering> = [],
  quotes: List<Lettering> = [],
  brackets: List<List<Spot>> = [],
}

pub fn section_in(svg: Str) -> Section {
  rest = svg.cut_text("THE SENTENCE</text>").1 else panic("there's a section")
  var section = Section {}
  for line in rest.cut_text("</g>").0.lines() {
    if line.starts_with("<path class=\"medium\"") {
      corners = between(line, " d=\"M", "\"").split('L').map(pair => {
        spot(number_in(pair.cut(' ').0), number_in(pair.cut_last(' ').1 else ""))
      })

      section.brackets.push(corners)
    } else if line.ends_with("%</text>") {
      section.percentages.push(lettering_of(line))
    } else if line.ends_with("”</text>") {
      section.quotes.push(lettering_of(line))
    }
  }

  section
}

fn number_in(text: Str) -> F64 { text.to_float() else panic("{text} isn't a number") }

fn lettering_of(line: Str) -> Lettering {
  at = spot(number_in(between(line, " x=\"", "\"")), number_in(between(line, " y=\"", "\"")))
  Lettering { text: between(line, ">", "<"), at }
}

pub fn takes_in(bracket: [Spot], percentage: Lettering) -> Bool {
  bracket[0].x < percentage.at.x < bracket[bracket.size - 1].x
}

pub fn Section.percentages_in(self, bracket: [Spot]) -> List<Text> {
  @percentages.filter(percentage => takes_in(bracket, percentage)).map(inside => inside.text)
}
