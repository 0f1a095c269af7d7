// Reads a file that the user wrote, a line at a time. Rules files and word lists both use this.

pub data BadLine { number: Int, message: Text }

pub const not_utf8 = "it isn't UTF-8 text"

// Which line is reported if several are wrong: the first of all, or the first that isn't UTF-8 even
// if an earlier one is wrong in another way.
pub type Reporting = in_order | encoding_first

// Gives each line to `add`, less its comment, and fails with a `BadLine` if any is wrong.
pub fn read_each<Problem: Shown>(file: [u8], reporting: Reporting, add: fn(Str) fails Problem) {
  found = lines_in(file)
  if reporting is :encoding_first
      and found.first_where(line => line.content is none) is some(line) {
    fail BadLine { number: line.number, message: not_utf8 }
  }

  for Line { number, content } in found {
    text = content else fail BadLine { number, message: not_utf8 }
    add(text) catch problem { fail BadLine { number, message: "{problem}" } }
  }
}

// `content` has no comment. It's none if the line isn't UTF-8, even if only its comment isn't.
data Line { number: Int, content: Text? }

// Leaves out the lines that have nothing but spaces or a comment.
fn lines_in(file: [u8]) -> List<Line> {
  // An editor may add a byte order mark to a file that already has one.
  var unmarked = file
  while unmarked.strip_prefix("\u{feff}") is some(rest) { unmarked = rest }

  unified = unmarked.replace("\r\n", "\n").replace("\r", "\n")
  var found = List<Line>()
  for index, bytes in unified.split('\n').list() {
    content = bytes.utf8().map(text => copy text.cut('#').0)
    if content is some(text) and text.is_blank() { continue }
    found.push(Line { number: index + 1, content })
  }

  found
}

expect lines_in("\u{feff}a # b\r\n \r# c\nd")
  == [Line { number: 1, content: "a " }, Line { number: 4, content: "d" }]

expect lines_in("\u{feff}\u{feff}# mine").is_empty()
