// The tongue, its owner and its dimensions.
import markup
import ./gate { contact, post_left, tongue_radius }
import ./pen { Ink, circle, dimension, label, line, path }
import ./plane { spot }

const mouth = 140.0
const tip = contact.x + tongue_radius

// The tongue is stretched thinnest just before it reaches the post.
const neck = 182.0
const neck_radius = 15.0

// Drawn where it is on the gate.
pub fn outline(ink: Ink = :blank) -> Html {
  y = contact.y
  Html.join([
    path(
      ink,
      "M{mouth} {y - 19.0}Q{neck - 20.0} {y - neck_radius} {neck} {y - neck_radius}"
        + "C220 {y - neck_radius} 250 {y - tongue_radius} {contact.x} {y - tongue_radius}"
        + "a{tongue_radius} {tongue_radius} 0 0 1 0 {2.0 * tongue_radius}"
        + "C250 {y + tongue_radius} 220 {y + neck_radius} {neck} {y + neck_radius}"
        + "Q{neck - 20.0} {y + neck_radius} {mouth} {y + 19.0}q-12 -19 0 -38Z",
    ),
    line(:thin, [spot(mouth + 14.0, y), contact]),
  ])
}

// The tongue at its usual length, inside a phantom of where it was.
pub fn freed() -> Html {
  Html.join([
    outline(:dashed),
    path(:blank, "M{mouth} {contact.y - 19.0}h22a19 19 0 0 1 0 38h-22q-12 -19 0 -38Z"),
    line(:thin, [spot(mouth + 4.0, contact.y), spot(mouth + 28.0, contact.y)]),
    pen.arrow(contact, spot(post_left - 12.0, contact.y)),
  ])
}

// The owner is drawn in phantom lines, as an adjacent part that isn't in the contract.
pub fn owner() -> Html {
  Html.join([
    path(
      :dashed,
      "M131 340q7 14 3 30l36 30q3 9 -18 13q14 10 6 16l-18 2M140 469l17 3q7 8 -11 19"
        + "q12 32 -14 43q-26 8 -62 2l-6 34",
    ),
    path(:dashed, "M14 352q60 -26 122 -12l-3 -27q-60 -15 -119 12ZM22 321q-2 -66 46 -66q52 0 60 57"),
    circle(:dashed, spot(64.0, 240.0), 14.0),
    circle(:thin, spot(108.0, 374.0), 9.0),
    circle(:solid, spot(113.0, 377.0), 2.5),
    path(:thin, "M95 359l24 -6"),
    label("OWNER", spot(62.0, 448.0), 12.0, :quiet, :middle),
    label("(not in", spot(62.0, 464.0), 12.0, :quiet, :middle),
    label("contract)", spot(62.0, 480.0), 12.0, :quiet, :middle),
  ])
}

// The tongue in plan and in section, around the origin. Each figure is measured off the outline.
pub fn dimensioned() -> Html {
  top = contact.y - tongue_radius
  bottom = contact.y + tongue_radius
  plan = Html.join([
    outline(),
    line(:chain, [spot(post_left, top - 14.0), spot(post_left, bottom + 6.0)]),
    dimension(spot(mouth, top), spot(tip, top), 40.0, "AT FULL STRETCH"),
    dimension(spot(post_left, top), spot(tip, top), 18.0, "STUCK"),
    dimension(spot(contact.x, top), spot(contact.x, bottom), 44.0),
    dimension(spot(neck, contact.y + neck_radius), spot(neck, contact.y - neck_radius), 58.0),
  ])
  Html.join([
    pen.placed(Html.join([plan, section()]), spot(-230.0, -478.0) * 1.25, 1.25),
    pen.caption("DETAIL T", "tongue, plan and section, ×1.25", spot(0.0, 158.0)),
  ])
}

fn section() -> Html {
  face = 545.0
  var hatching = ""
  for x in 210..340 by 8 { hatching.add("M{x} {face}l-10 16") }
  Html.join([
    path(:faint, hatching),
    line(:medium, [spot(post_left, face + 16.0), spot(post_left, face), spot(338.0, face)]),
    path(
      :blank,
      "M{mouth} 504C175 508 190 531 250 531H306q14 0 14 14H206C180 545 170 532 {mouth} 528q-8 -12 0 -24Z",
    ),
    line(:heavy, [spot(post_left, face), spot(tip, face)]),
    dimension(spot(306.0, 531.0), spot(306.0, face), 34.0),
    label("IRON AT -12 °C", spot(265.0, face + 30.0), 10.0, :quiet, :middle),
  ])
}

test "the figures are those of the tongue that's drawn" {
  figure = each("180 AT FULL STRETCH", "120 STUCK", "48", "30", "14")
  expect dimensioned().text().contains(">{figure}<")
}
