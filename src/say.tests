// How sentences come out, as `say` prints them.
import server/scenarios { CommandResult, run_command, write_file }
import ./main { with_tool }

test "say prints the muffled sentence and its breaths" with scenarios {
  with_tool(() => {
    expect run_command("say 'I did it for science'") == CommandResult {
      stdout: "I ih ih hor hiyeh\n  breath 1: I ih ih\n  breath 2: hor\n  breath 3: hiyeh\n",
    }
  })
}

// What `say` prints for a speech, which is given with a bar between its breaths.
fn printed_for(speech: Str) -> Text {
  var text = speech.replace("|", " ") + "\n"
  for at, breath in speech.split('|').list() { text.add("  breath {at + 1}: {breath}\n") }
  text
}

test "say doesn't take a contraction for another word" with scenarios {
  (sentence, speech) = each(
    ("He'll be sorry", "hee mee|ho-wee"),
    ("I'll live, I'm not ill", "I ih im|o ih"),
    ("Well, we’ll see", "weh wee|hee"),
    ("SHE'D say I'd licked it", "hee hay|I ihg ih"),
    ("You're late, they're cold, we're stuck", "yor ay|hehyuh|goh|weeyuh|huhg"),
    ("'Who's there?' What's that? You'd've gone", "hoo|hehyuh|wo ha|yoo goh"),
    ("hell shell were id, don't, can't, o'clock", "heh heh|wer ih oh|ga|ogog"),
  )
  with_tool(() => {
    expect run_command("say \"{sentence}\"") == CommandResult { stdout: printed_for(speech) }
  })
}

test "say takes an acute accent or a backtick for an apostrophe" with scenarios {
  (sentence, speech) = each(
    ("He´ll say I don´t", "hee hay|I oh"),
    ("He´ll say I don`t", "hee hay|I oh"),
    ("`Who´s there?´ We`re stuck", "hoo|hehyuh|weeyuh|huhg"),
  )
  with_tool(() => {
    expect run_command("say '{sentence}'") == CommandResult { stdout: printed_for(speech) }
  })
}

test "say reads numbers in words" with scenarios {
  (sentence, speech) = each(
    (
      "1,205 2005 101000 1000000 90 0",
      "wuh|howha|oo|huhweh|a hi oo|howha|a hi|wuh|huhweh|a wuh|howha|wuh|mihyihyo|iyee|heewoh",
    ),
    (
      "4th 21ST 100th's 80's 4thly R2 7:45 007 1,200,5",
      "hor|wehyee|her wuh|huhweh|ayyee|hor hi|w oo|hehheh|horwee|hi|heewoh|heewoh|hehheh|wuh oo|huhweh|hi",
    ),
    (
      "999,999,999 or 1000000000, eleven, 19th",
      "I|huhweh|a iyee|I|mihyihyo|I|huhweh|a iyee|I|howha|I|huhweh|a iyee|I or wuh|"
        + "heewoh|".repeat(9)
        + "ihyehheh|iyee",
    ),
    ("11th, Eleventh, 11, 12th, 19th", "ihyehheh|ihyehheh|ihyehheh|weh|iyee"),
    (
      "20th thirtieth 40th FIFTIETH 60th seventieth 80th's 90th ninetieth 90",
      "wehyeeyeh|heryeeyeh|horweeyeh|hihheeyeh|hihgheeyeh|hehhehyeeyeh|ayyeeyeh|iyeeyeh|iyeeyeh|iyee",
    ),
  )
  with_tool(() => {
    expect run_command("say \"{sentence}\"") == CommandResult { stdout: printed_for(speech) }
  })
}

test "say makes something of any text" with scenarios {
  (sentence, speech) = each(
    ("… 🥶 !", "m"),
    ("nnn, Мороз! नमस्ते shh aaaaah", "uh uh uh uh|h ah"),
    ("0,200 4'th ٤٢ Jr.'s", "heewoh|oo|heewoh|heewoh|hor h|horwee|oo hw h"),
  )
  with_tool(() => {
    expect run_command("say \"{sentence}\"") == CommandResult { stdout: printed_for(speech) }
  })
}

test "say obeys a word list" with scenarios {
  (sentence, list, speech) = each(
    (
      "SIOBHÁN’s laughing. Don't laugh, Dr Lee, ring 999",
      "# mine\rSiobhan = shivawn\r\n\nlaugh = larf # not lor\nDr. = doctor\n999 = nine nine nine",
      "hihhor|orwihng|oh ah|ogor ee|wihng I|I I",
    ),
    (
      "tea, coffee, he'd've, he'll, 21, 1200, 4th",
      "tea = coffee\ncoffee = tea\nhe = she ma\nhe'd = who\none = wan\n1,200 = 12 hundred\nfourth = 1\n",
      "go-hee|ee hoo|hee mah|wehyee|wa weh|huhweh|wuh",
    ),
    ("80's, eighty's, 90th, 20th", "eighty's = oh\nninetieth = ooh\n", "ayyee oh|oo|wehyeeyeh"),
  )
  with_tool(() => {
    write_file("mine", list)
    expect run_command("say \"{sentence}\" --words mine")
      == CommandResult { stdout: printed_for(speech) }
  })
}
