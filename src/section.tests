import server/scenarios { run_command, write_file }
import ./frost { grow }
import ./grammar { Grammar }
import ./main { with_tool }
import ./muffle
import ./reading { takes_in, wording_in }
import ./sounds { spell }
import ./word_list { WordList }

test "the end of a long speech is counted under an ellipsis" {
  frost = grow(muffle.hear("oh no ".repeat(40)).speech, Grammar.standard(), 1)
  subjects = subjects_of(losses.by_muffled_word(frost, frost.twigs()))
  expect subjects.size == 22 and subjects[21].text() == "…"
  expect subjects.sum(subject => subject.loss().melted) == frost.twigs().size
}

// The layout doesn't depend on what melted, so this grows no frost.
fn section_of(remark: Remark) -> Section {
  words = remark.speech.words.map(word => MuffledWord { spelling: spell(word) })
  Section(words, spot(1310.0, 294.0))
}

// The typed words of a sentence's section, with a space between them.
fn quoted_in(sentence: Str) -> Text {
  remark = muffle.hear(sentence)
  wording_in(section_of(remark).as_meant(remark).into_text())
}

test "a word that comes out as several is lettered once, and a repeated one each time" {
  expect quoted_in("21 no no नमस्ते") == "“21” “no” “no” “नमस्ते”"
}

test "the ellipsis gets no word, though it may take the end of one" {
  expect quoted_in("oh ".repeat(21) + "see") == "“oh” ".repeat(21).trim()
  expect quoted_in("oh ".repeat(21)) == "“oh” ".repeat(21).trim()
  expect quoted_in("oh ".repeat(19) + "42 see") == "“oh” ".repeat(19) + "“42”"
}

test "a word is cut as a callout's is, and shorter only if a neighbour needs the room" {
  expect quoted_in("extraordinarily") == "“extraordi…”"
  expect quoted_in("knoll’s I ".repeat(20)).starts_with("“knoll’s” “I” “knoll’s”")
  expect quoted_in("knoll’s ".repeat(30)).starts_with("“knol…” “knol…”")
}

// `count` is how many words each comes out as.
table Said | typed: Str    | count: Int {
  short    | "I"           | 1
  long     | "somebody"    | 1
  cut      | "knoll’s"     | 1
  listed   | "PC"          | 2
  ordinal  | "21st"        | 2
  broken   | "नमस्ते"        | 2
  number   | "125"         | 5
  longest  | "777,777,777" | 17
}

type Saying = List<Said> where it.size > 0

// A word has the percentages in the bracket above it, or with no bracket, the one above it.
fn expect_percentages_attributed(said: [Said]) {
  remark = muffle.hear(said.map(word => word.typed).join(" "), WordList.parse("PC = pee see"))
  expect remark.speech.words.size == said.sum(word => word.count)
  svg = section_of(remark).draw(remark).into_text()
  section = reading.section_in(svg)
  ellipses = reading.lettering_in(svg).count(line => line.text == "…")
  shown = section.percentages[..section.percentages.size - ellipses]

  var first = 0
  for at, quote in section.quotes {
    own = shown[first..].first_items(said[at].count)
    above = section.brackets.filter(bracket => takes_in(bracket, quote))
    expect above.size == if said[at].count > 1 { 1 } else { 0 }
    if above is [bracket] {
      expect section.percentages.filter(percentage => takes_in(bracket, percentage)) == own
      (left, right) = (bracket[0], bracket[bracket.size - 1])
      expect ((left.x + right.x) / 2.0 - quote.at.x).abs() < 0.11

      // An end is closed if it turns up from the bracket's line.
      level = bracket[1].y
      expect own[0].at.y < level < quote.at.y
      expect left.y < level and (right.y < level) == (own.size == said[at].count)
    } else {
      expect own.map(percentage => percentage.at.x) == [quote.at.x]
    }

    first += own.size
  }

  expect first == shown.size
  expect section.brackets.size == said[..section.quotes.size].count(word => word.count > 1)
}

test "the section shows which percentages belong to each word that it quotes" (said: Saying) {
  expect_percentages_attributed(said)
}

test "a bracket is open on the right, wherever the ellipsis cuts into its word" {
  expect_percentages_attributed(List.filled(each(0..=22), Said.short) + [:number, :listed])
}

test "the section has each word as it was typed" with scenarios {
  (sentence, words) = each(
    (
      "Please tell mum that I will be late for tea because of the gate",
      "Please tell mum that I will be late for tea because of the gate",
    ),
    ("Siobhan’s laughing, (1,200)!", "Siobhan’s laughing 1,200"),
    ("", "mm"),
  )
  with_tool(() => {
    write_file("mine", "Siobhan = shivawn\n")
    printed = run_command("rescue '{sentence}' --words mine").stdout
    expect reading.section_in(printed).quotes.map(quote => quote.text)
      == words.words().map(word => "“{word}”")
  })
}

test "a bracket takes in all five percentages of 125" with scenarios {
  with_tool(() => {
    printed = run_command("rescue 'I am 125'").stdout
    expect wording_in(printed).contains("“125”, at 5,108 of its 59,199 twigs")
    section = reading.section_in(printed)
    expect section.brackets.map(bracket => section.percentages_in(bracket))
      == [["10%", "10%", "0%", "9%", "0%"]]
  })
}
