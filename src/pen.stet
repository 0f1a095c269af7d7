// The draughtsman's tools, which each return a piece of SVG. style.html says how each ink looks.
import markup
import unicode
import unicode/wrapping
import ./plane { Spot, distance, spot }

pub type Ink =
  | paper
  | grid
  | heavy
  | medium
  | thin
  | faint
  | dashed
  | chain
  | iron
  | fitting
  | water
  | pool
  | blank
  | halo
  | solid

pub type Face = plain | bold | quiet
pub type Anchor = start | middle | end

// The lettering is monospaced, and a letter is this wide for each unit of its size.
pub const letter_width = 0.602
const leading = 1.3

pub fn number(value: F64) -> Text { value.to_fixed(1).trim_suffix(".0") }

pub fn pair(at: Spot) -> Text { "{number(at.x)} {number(at.y)}" }

pub fn path(ink: Ink, commands: Str) -> Html { "<path class=\"{ink.name}\" d=\"{commands}\"/>\n" }

pub fn line(ink: Ink, points: [Spot]) -> Html { path(ink, "M{points.map(pair).join("L")}") }

pub fn polygon(ink: Ink, corners: [Spot]) -> Html { path(ink, "M{corners.map(pair).join("L")}Z") }

pub fn box(ink: Ink, corner: Spot, size: Spot) -> Html {
  path(ink, "M{pair(corner)}h{number(size.x)}v{number(size.y)}h{number(-size.x)}Z")
}

pub fn circle(ink: Ink, centre: Spot, radius: F64) -> Html {
  "<circle class=\"{ink.name}\" cx=\"{number(centre.x)}\" cy=\"{number(centre.y)}\" r=\"{number(radius)}\"/>\n"
}

// Any monospaced font has these. Others may be taken from another font, and be of any width.
fn is_in_font(char: Char) -> Bool {
  char is ' '..='~' | '\u{a0}'..='ÿ' | '‘' | '’' | '“' | '”' | '–' | '—' | '…'
}

// `at` is on the baseline. Whatever its letters, the line takes no more room than `width_of` says.
pub fn label(text: Str, at: Spot, size: F64, face: Face = :plain, anchor: Anchor = :start) -> Html {
  (x, y) = (number(at.x), number(at.y))
  if text.chars.all(is_in_font) {
    "<text class=\"{face.name}\" x=\"{x}\" y=\"{y}\" font-size=\"{number(size)}\" text-anchor=\"{anchor.name}\">{text}</text>\n"
  } else {
    "<text class=\"{face.name}\" x=\"{x}\" y=\"{y}\" font-size=\"{number(size)}\" text-anchor=\"{anchor.name}\" textLength=\"{number(width_of(text, size))}\" lengthAdjust=\"spacingAndGlyphs\">{text}</text>\n"
  }
}

pub fn width_of(text: Str, size: F64) -> F64 {
  F64(unicode.display_width(text)) * size * letter_width
}

// Cuts `text` short, with an ellipsis, if it's wider than `width` at this size.
pub fn shortened(text: Str, size: F64, width: F64) -> Text {
  unicode.truncate(text, (width / size / letter_width).to_int_clamped(1, 1000))
}

// Letters `text` at `size`, or as small as half that if it needs to be, and then cuts it short.
pub fn fitted(text: Str, at: Spot, size: F64, width: F64, face: Face = :plain) -> Html {
  snug = (width / letter_width / F64(unicode.display_width(text) + 1)).clamp(size / 2.0, size)
  label(shortened(text, snug, width), at, snug, face)
}

// Wraps `text` into a box, and letters it smaller if that's what it takes to show all of it.
pub fn paragraph(text: Str, corner: Spot, room: Spot, size: F64, face: Face = :plain) -> Html {
  require room.x > 0.0, room.y > 0.0

  var scale = 1.0
  loop {
    rows = wrapped(text, size * scale, room.x)
    if F64(rows.size) * size * scale * leading <= room.y {
      lettered = List.filled_by(rows.size, row => {
        label(rows[row], spot(0.0, size * (1.0 + leading * F64(row))), size, face)
      })

      return placed(Html.join(lettered), corner, scale)
    }

    scale *= 0.93
  }
}

fn wrapped(text: Str, size: F64, width: F64) -> List<Text> {
  wrapping.at_spaces(text, width / size / letter_width, word => F64(unicode.display_width(word)))
}

// Draws `content` with its origin at `origin`.
pub fn placed(content: Html, origin: Spot, scale: F64 = 1.0) -> Html {
  "<g transform=\"translate({pair(origin)}) scale({scale})\">\n{content}</g>\n"
}

pub fn arrow(from: Spot, to: Spot) -> Html {
  back = (from - to).normalize_or_zero() * 7.0
  side = spot(back.y, -back.x) * 0.28
  Html.join([line(:thin, [from, to]), polygon(:solid, [to, to + back + side, to + back - side])])
}

// Measures from `a` to `b`, on a line that's `offset` to the left as one goes from `a` to `b`.
pub fn dimension(a: Spot, b: Spot, offset: F64, note: Str = "") -> Html {
  along = (b - a).normalize_or_zero()
  out = spot(along.y, -along.x)
  middle = a.mix(b, 0.5) + out * offset
  figure = "{number(distance(a, b))} {note}"
  Html.join([
    line(:faint, [a + out * 2.0, a + out * (offset + 4.0)]),
    line(:faint, [b + out * 2.0, b + out * (offset + 4.0)]),
    arrow(middle, a + out * offset),
    arrow(middle, b + out * offset),
    label(figure.trim(), middle + spot(out.x * 11.0, out.y * 8.0 + 3.5), 10.0, :plain, :middle),
  ])
}

pub fn caption(title: Str, note: Str, at: Spot) -> Html {
  half = spot(width_of(title, 15.0) / 2.0, 0.0)
  Html.join([
    label(title, at, 15.0, :bold, :middle),
    line(:thin, [at - half + spot(0.0, 5.0), at + half + spot(0.0, 5.0)]),
    label(note, at + spot(0.0, 21.0), 12.0, :quiet, :middle),
  ])
}

expect label("<b> & co", spot(1.0, 2.26), 9.0).text().contains("y=\"2.3\"")
expect label("<b> & co", spot(1.0, 2.0), 9.0).text().contains(">&lt;b&gt; &amp; co<")
expect fitted("a".repeat(500), spot(0.0, 0.0), 20.0, 61.0).text().contains(">aaaaaaaaa…<")
expect label("“𝐌𝐄”", spot(0.0, 0.0), 10.0).text().contains(" textLength=\"24.1\" ")
expect not label("“Zoë’s £5 – no…”", spot(0.0, 0.0), 10.0).text().contains("textLength")
