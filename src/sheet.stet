// What every sheet has: the paper, the border and the title block.
import markup
import ./lens
import ./muffle { Remark }
import ./pen { box, fitted, label, line }
import ./plane { spot }

const width = 2000.0
const height = 1414.0
const style: Html = embed "style.html"

// The left edge and the width of the column on the right, which ends in the title block.
pub const column_left = 1350.0
pub const column_width = 610.0

pub data TitleBlock { title: Text, subject: Text, number: Text, seed: u64 }

pub fn document(block: TitleBlock, content: [Html]) -> Text {
  page: Html = """
    <svg xmlns="http://www.w3.org/2000/svg" width="{width}" height="{height}" viewBox="0 0 {width} {height}">
    <title>{block.title}: {block.subject}</title>
    {style}{lens.definition()}{paper()}{content}{title_block(block)}</svg>

    """
  page.xml()
}

fn paper() -> Html {
  var grid = ""
  for x in 40..1960 by 20 { grid.add("M{x} 40V1374") }
  for y in 40..1374 by 20 { grid.add("M40 {y}H1960") }

  var marks: List<Html> = [
    box(:paper, spot(0.0, 0.0), spot(width, height)),
    pen.path(:grid, grid),
    box(:thin, spot(18.0, 18.0), spot(width - 36.0, height - 36.0)),
    box(:heavy, spot(40.0, 40.0), spot(width - 80.0, height - 80.0)),
  ]
  for zone in 0..8 {
    x = 40.0 + 240.0 * F64(zone)
    for y in [18.0, height - 40.0] {
      marks.push(line(:thin, [spot(x, y), spot(x, y + 22.0)]))
      marks.push(label("{zone + 1}", spot(x + 120.0, y + 15.0), 11.0, :quiet, :middle))
    }
  }

  for zone, letter in ["A", "B", "C", "D", "E", "F"] {
    y = 40.0 + (height - 80.0) / 6.0 * F64(zone)
    for x in [18.0, width - 40.0] {
      marks.push(line(:thin, [spot(x, y), spot(x + 22.0, y)]))
      marks.push(label(letter, spot(x + 11.0, y + 115.0), 11.0, :quiet, :middle))
    }
  }

  Html.join(marks)
}

fn title_block(block: TitleBlock) -> Html {
  drawn = Html.join([
    box(:blank, spot(0.0, 0.0), spot(column_width, 164.0)),
    label("INSPECTORATE OF GATES AND FROZEN PERSONS", spot(16.0, 24.0), 12.0, :quiet),
    label(block.title, spot(16.0, 58.0), 27.0, :bold),
    cell("SUBJECT", block.subject, 0.0, 72.0, column_width),
    cell("SHEET", block.number, 0.0, 118.0, 130.0),
    cell("SEED", "{block.seed}", 130.0, 118.0, 190.0),
    cell("UNITS", "mm", 320.0, 118.0, 90.0),
    cell("SIGNED", "(in mittens)", 410.0, 118.0, 200.0),
  ])
  pen.placed(drawn, spot(column_left, 1210.0))
}

fn cell(name: Str, value: Str, x: F64, y: F64, cell_width: F64) -> Html {
  Html.join([
    box(:thin, spot(x, y), spot(cell_width, 46.0)),
    label(name, spot(x + 16.0, y + 15.0), 10.0, :quiet),
    fitted(value, spot(x + 16.0, y + 36.0), 17.0, cell_width - 28.0),
  ])
}

// The remark as it was heard and as it was meant, for the top of a sheet.
pub fn heading(remark: Remark, left: F64, room: F64) -> Html {
  meant = if remark.sentence.is_empty() { "(a whimper)" } else { "“{remark.sentence}”" }
  Html.join([
    label("AS HEARD", spot(left, 94.0), 12.0, :quiet),
    fitted("“{remark.speech.text()}”", spot(left + 90.0, 98.0), 38.0, room - 90.0, :bold),
    label("AS MEANT", spot(left, 130.0), 12.0, :quiet),
    fitted(meant, spot(left + 94.0, 131.0), 20.0, room - 94.0),
  ])
}
