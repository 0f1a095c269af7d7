// Sheet 1, which shows the frost as the inspector found it.
import markup
import ./callouts
import ./details { Detail }
import ./elevation
import ./exhibit { Exhibit }
import ./inspector
import ./legend
import ./pen
import ./plane { spot }
import ./sheet { TitleBlock }
import ./tongue

const detail_spots = [spot(1475.0, 200.0), spot(1785.0, 200.0), spot(1475.0, 545.0)]

pub fn draw(exhibit: Exhibit) -> Text {
  Exhibit { remark, frost } = exhibit
  magnified = details.choose(frost, ["A", "B", "C"])
  view = annotated_elevation(exhibit, magnified)
  notes = inspector.findings(remark, frost)
  margin = inspector.margin("INSPECTOR'S NOTES", notes, "DO NOT PULL", 566.0, 440.0)
  block = TitleBlock {
    title: "FROST FROM MUFFLED SPEECH",
    subject: remark.speech.text(),
    number: "1 of 2",
    seed: frost.seed,
  }

  sheet.document(block, [
    sheet.heading(remark, 70.0, 1250.0),
    pen.placed(view, spot(50.0, 140.0)),
    pen.caption("ELEVATION, AS FOUND", "ironwork and frost", spot(190.0, 1036.0)),
    elevation.fronts_note(spot(695.0, 1073.0)),
    pen.placed(legend.draw(frost), spot(40.0, 1080.0)),
    pen.placed(margin, spot(sheet.column_left + 20.0, 760.0)),
    pen.placed(tongue.dimensioned(), spot(1785.0, 545.0)),
    Html.join(List.filled_by(magnified.size, at => {
      pen.placed(magnified[at].view(remark, frost), detail_spots[at])
    })),
  ])
}

pub fn annotated_elevation(exhibit: Exhibit, magnified: [Detail]) -> Html {
  Exhibit { remark, frost } = exhibit
  Html.join([
    elevation.ironwork(),
    elevation.branches(frost.speech, frost.twigs(), "frost"),
    elevation.fronts(frost),
    tongue.outline(),
    tongue.owner(),
    Html.join(magnified.map(detail => detail.ring())),
    callouts.draw(remark, frost, magnified.map(detail => detail.tag())),
  ])
}
