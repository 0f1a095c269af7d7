// Sheet 1, which shows the frost as the inspector found it.
import markup
import ./callouts
import ./elevation
import ./frost { Frost }
import ./muffle { Remark }
import ./pen
import ./plane { spot }
import ./sheet { TitleBlock }

pub fn draw(remark: Remark, frost: Frost, seed: u64) -> Text {
  view = Html.join([
    elevation.ironwork(),
    elevation.branches(frost, frost.twigs(), "frost"),
    elevation.tongue(),
    callouts.draw(remark, frost),
  ])
  block = TitleBlock {
    title: "FROST FROM MUFFLED SPEECH",
    subject: remark.speech.text(),
    number: "1 of 2",
    seed,
  }

  sheet.document(block, [
    sheet.heading(remark, 70.0, 1250.0),
    pen.placed(view, spot(50.0, 140.0)),
    pen.caption("ELEVATION, AS FOUND", "scale 1:1", spot(720.0, 1042.0)),
  ])
}
