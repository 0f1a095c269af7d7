import ./frost { grow }
import ./grammar { Grammar }
import ./muffle

fn subjects(sentence: Str, rules: Str = "") -> List<Sound> {
  frost = grow(muffle.hear(sentence).speech, Grammar.rewritten(rules), 1)
  choose(frost, ["A", "B", "C"]).map(detail => frost.sound_of(detail.twig))
}

test "the details show different families of sound where they can" {
  expect subjects("oh ee ah ugh he") == [:oh, :uh, :h]
  expect subjects("oh ee") == [:oh, :ee, :oh]
  expect subjects("mm") == [:m, :m, :m]
}

test "a sound that grew nothing gets no detail" {
  expect subjects("oh ee", "oh =") == [:ee, :ee, :ee]
  expect subjects("mm", "m =").is_empty()
}
