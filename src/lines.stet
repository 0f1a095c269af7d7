// Finds the lines of a file that the user wrote.

// `content` has no comment. It's none if the line isn't UTF-8, even if only its comment isn't.
pub data Line { number: Int, content: Text? }

// Leaves out the lines that have nothing but spaces or a comment.
pub fn of(file: [u8]) -> List<Line> {
  // An editor may add a byte order mark to a file that already has one.
  var unmarked = file
  while unmarked.strip_prefix("\u{feff}") is some(rest) { unmarked = rest }

  unified = unmarked.replace("\r\n", "\n").replace("\r", "\n")
  var found = List<Line>()
  for index, bytes in unified.split('\n').list() {
    content = bytes.utf8().map(text => copy text.cut('#').0)
    if content is some(text) and text.is_blank() { continue }
    found.push(Line { number: index + 1, content })
  }

  found
}

expect of("\u{feff}a # b\r\n \r# c\nd")
  == [Line { number: 1, content: "a " }, Line { number: 4, content: "d" }]

expect of("\u{feff}\u{feff}# mine").is_empty()
