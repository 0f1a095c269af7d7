// A magnifying glass: a ring on the elevation, and a round view of what's inside it.
import markup
import ./pen { circle, label }
import ./plane { Patch, Spot, disc, spot, toward }
import ./twigs { Point, Twig, units_per_mm }

pub const magnification = 3
pub const field_radius = 44  // in millimetres on the gate
pub const radius = F64(field_radius * magnification)

// Every view on a sheet shares this outline.
pub fn definition() -> Html {
  "<clipPath id=\"lens\"><circle r=\"{radius}\"/></clipPath>\n"
}

// The twigs that a view may show, if its centre is within a twig's length of `centre`.
pub fn in_field(all: [Twig], centre: Point) -> List<Twig> {
  all.filter(twig => twig.is_within((field_radius + 5) * units_per_mm, centre))
}

// Where the ring around `centre` has its letter.
pub fn tag_of(centre: Spot) -> Patch {
  disc(centre + toward(45.0) * (F64(field_radius) + 9.0), 14.2)
}

pub fn ring(letter: Str, centre: Spot) -> Html {
  tag = tag_of(centre).from
  Html.join([
    circle(:halo, centre, F64(field_radius)),
    circle(:medium, centre, F64(field_radius)),
    pen.box(:blank, tag - spot(10.0, 10.0), spot(20.0, 20.0)),
    label(letter, tag + spot(0.0, 5.0), 14.0, :bold, :middle),
  ])
}

// Magnifies the part of `scene` around `centre`, and draws it around the origin.
pub fn view(scene: Html, centre: Spot, letter: Str, note: Str) -> Html {
  scale = F64(magnification)
  clipped: Html = "<g clip-path=\"url(#lens)\">{pen.placed(scene, centre * -scale, scale)}</g>\n"
  Html.join([
    circle(:iron, spot(0.0, 0.0), radius),
    clipped,
    circle(:heavy, spot(0.0, 0.0), radius),
    pen.caption("DETAIL {letter}", "{note}, ×{magnification}", spot(0.0, radius + 26.0)),
  ])
}
