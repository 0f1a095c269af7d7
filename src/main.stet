// The command line. Only this module reads or writes anything.
import cli
import io
import system
import ./blueprint
import ./comparison
import ./exhibit { Conditions, examine }
import ./grammar { Grammar }
import ./lines { BadLine }
import ./muffle
import ./rescue { Rescue }
import ./word_list { WordList }

// Draws the frost that a remark would grow, if you made it with your tongue stuck to a gatepost.
type Command =
  | draw(sentence: Text, Options)  // draw sheet 1, the frost as found, as SVG
  | rescue(sentence: Text, Options)  // draw sheet 2, the rescue, as SVG
  | compare(first: Text, second: Text, Options)  // draw two remarks side by side, as SVG
  | say(sentence: Text, SayOptions)  // print how the sentence comes out, breath by breath
  | rules  // print the standard rules, ready to be rewritten

data Options {
  out: cli.File?,    // save the drawing here instead of printing it
  seed: u64 = 1,     // another seed grows other frost from the same sounds
  rules: cli.File?,  // a file of rules to use in place of the standard ones
  words: cli.File?,  // a file of lines such as: Siobhan = shivawn
}

data SayOptions {
  words: cli.File?,  // a file of lines such as: Siobhan = shivawn
}

Command is cli.Cli

Options is cli.Cli {
  out as "-o --out FILE", seed as "--seed N", rules as "--rules FILE", words as "--words FILE"
}

SayOptions is cli.Cli { words as "--words FILE" }

type Failure = bad_input(Text) | not_saved(Text)

fn transcript(sentence: Str, list: WordList) -> Text {
  speech = muffle.hear(sentence, list).speech
  var text = "{speech.text()}\n"
  for index, breath in speech.breaths {
    text.add("  breath {index + 1}: {speech.breath_text(breath)}\n")
  }

  text
}

// Refuses a file that saving to `out` would replace. `name` is for that message.
fn read_input(file: cli.File, name: Str, out: cli.File?) -> List<u8> {
  contents = io.read(file.path()) catch e { fail Failure.bad_input("{e}") }
  if out is some(saved) {
    is_same = io.is_same_file(saved.path(), file.path()) catch e { fail Failure.not_saved("{e}") }
    if is_same { fail Failure.bad_input("--out would overwrite {name}") }
  }

  contents
}

fn wrong_line(file: cli.File, bad: BadLine) -> Failure {
  :bad_input("{file.text()}, line {bad.number}: {bad.message}")
}

fn load_grammar(options: Options) -> Grammar {
  file = options.rules else return Grammar.standard()
  contents = read_input(file, "the rules", options.out)
  Grammar.rewritten(contents) catch bad { fail wrong_line(file, bad) }
}

fn load_words(words: cli.File?, out: cli.File?) -> WordList {
  file = words else return word_list.empty
  contents = read_input(file, "the word list", out)
  WordList.parse(contents) catch bad { fail wrong_line(file, bad) }
}

// If both files are wrong, it's the rules that are reported.
fn load(options: Options) -> Conditions {
  rules = load_grammar(options)
  Conditions { rules, list: load_words(options.words, options.out), seed: options.seed }
}

fn deliver(text: Str, out: Path?) {
  io.save_or_print(out, add => add(text)) catch e { fail Failure.not_saved("{e}") }
}

spec fn look_alike(one: Rescue, other: Rescue) -> Bool {
  identical(one.thaw, other.thaw)
    and identical(one.muffled_words(), other.muffled_words())
    and identical(one.views(), other.views())
    and identical(one.section().as_heard(), other.section().as_heard())
}

// Sentences that muffle alike give every command the same frost, and the water melts the same.
pub proof fn alike_sentences_are_drawn_alike(
  one: Str,
  other: Str,
  rules: Grammar,
  lists: [WordList; 2],
  seed: u64,
) {
  claim if examine(one, Conditions { rules, list: lists[0], seed }) returns first
      and examine(other, Conditions { rules, list: lists[1], seed }) returns second {
    if first.remark.speech.words == second.remark.speech.words {
      identical(first.frost, second.frost) and look_alike(Rescue(first.frost), Rescue(second.frost))
    }
  }
}

fn run(command: Command) {
  match command {
    :draw(sentence, options) => {
      deliver(blueprint.draw(examine(sentence, load(options))), options.out?.path())
    }
    :rescue(sentence, options) => {
      deliver(rescue.draw(examine(sentence, load(options))), options.out?.path())
    }
    :compare(first, second, options) => {
      conditions = load(options)
      (left, right) = (examine(first, conditions), examine(second, conditions))
      deliver(comparison.draw(left, right), options.out?.path())
    }
    :say(sentence, options) => deliver(transcript(sentence, load_words(options.words, none)), none)
    :rules => deliver(grammar.standard_text(), none)
  }
}

fn main() -> u8 {
  // If the last of two files counted, the first would be ignored, and --out could overwrite it.
  command = cli.read<Command>("frost", reject_repeats: true) catch e { return cli.report(e) }
  run(command) catch failure {
    return match failure {
      :bad_input(message) => io.report(2, "frost: {system.unquoted_line(message)}")
      :not_saved(message) => io.report(1, "frost: {system.unquoted_line(message)}")
    }
  }

  0
}
