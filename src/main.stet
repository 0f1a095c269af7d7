// The command line. Only this module reads or writes anything.
import cli
import io
import system
import ./blueprint
import ./comparison { Exhibit }
import ./frost
import ./grammar { BadLine, Grammar }
import ./muffle
import ./rescue

// Draws the frost that a remark would grow, if you made it with your tongue stuck to a gatepost.
type Command =
  | draw(sentence: Text, Options)  // draw sheet 1, the frost as found, as SVG
  | rescue(sentence: Text, Options)  // draw sheet 2, the rescue, as SVG
  | compare(first: Text, second: Text, Options)  // draw two remarks side by side, as SVG
  | say(sentence: Text)  // print how the sentence comes out, breath by breath
  | rules  // print the standard rules, ready to be rewritten

data Options {
  out: cli.File?,    // save the drawing here instead of printing it
  seed: u64 = 1,     // another seed grows other frost from the same sounds
  rules: cli.File?,  // a file of rules to use in place of the standard ones
}

Command is cli.Cli

Options is cli.Cli {
  out as "-o --out FILE", seed as "--seed N", rules as "--rules FILE"
}

type Failure = bad_input(Text) | not_saved(Text)

fn transcript(sentence: Str) -> Text {
  speech = muffle.hear(sentence).speech
  var text = "{speech.text()}\n"
  for index, breath in speech.breaths {
    text.add("  breath {index + 1}: {speech.breath_text(breath)}\n")
  }

  text
}

fn load_grammar(options: Options) -> Grammar {
  file = options.rules else return Grammar.standard()
  contents = io.read(file.path()) catch e { fail Failure.bad_input("{e}") }
  if options.out is some(out) {
    is_same = io.is_same_file(out.path(), file.path()) catch e { fail Failure.not_saved("{e}") }
    if is_same { fail Failure.bad_input("--out would overwrite the rules") }
  }

  Grammar.rewritten(contents) catch BadLine(bad) {
    fail Failure.bad_input("{file.text()}, line {bad.number}: {bad.problem.message()}")
  }
}

fn deliver(text: Str, out: Path?) {
  io.save_or_print(out, add => add(text)) catch e { fail Failure.not_saved("{e}") }
}

fn examine(sentence: Str, rules: Grammar, seed: u64) -> Exhibit {
  remark = muffle.hear(sentence)
  Exhibit { remark, frost: frost.grow(remark.speech, rules, seed) }
}

// Sentences that muffle alike give every command the same frost, and get the same rescue.
pub proof fn alike_sentences_are_drawn_alike(one: Str, other: Str, rules: Grammar, seed: u64) {
  claim if examine(one, rules, seed) returns first and examine(other, rules, seed) returns second {
    if first.remark.speech.words == second.remark.speech.words {
      identical(first.frost, second.frost)
        and identical(rescue.body(first.frost), rescue.body(second.frost))
    }
  }
}

fn run(command: Command) {
  match command {
    :draw(sentence, options) => {
      found = examine(sentence, load_grammar(options), options.seed)
      deliver(blueprint.draw(found.remark, found.frost), options.out?.path())
    }
    :rescue(sentence, options) => {
      found = examine(sentence, load_grammar(options), options.seed)
      deliver(rescue.draw(found.remark, found.frost), options.out?.path())
    }
    :compare(first, second, options) => {
      rules = load_grammar(options)
      left = examine(first, rules, options.seed)
      right = examine(second, rules, options.seed)
      deliver(comparison.draw(left, right), options.out?.path())
    }
    :say(sentence) => deliver(transcript(sentence), none)
    :rules => deliver(grammar.standard_text(), none)
  }
}

fn main() -> u8 {
  command = cli.read<Command>("frost") catch e { return cli.report(e) }
  run(command) catch failure {
    return match failure {
      :bad_input(message) => io.report(2, "frost: {system.unquoted_line(message)}")
      :not_saved(message) => io.report(1, "frost: {system.unquoted_line(message)}")
    }
  }

  0
}
