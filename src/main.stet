// The command line.
import cli
import io
import ./grammar
import ./muffle

// Draws the frost that a remark would grow, if you made it with your tongue stuck to a gatepost.
type Command =
  | say(sentence: Text)  // print how the sentence comes out, breath by breath
  | rules                // print the standard rules, ready to be rewritten

Command is cli.Cli

fn transcript(sentence: Str) -> Text {
  speech = muffle.hear(sentence).speech
  var text = "{speech.text()}\n"
  for index, breath in speech.breaths {
    text.add("  breath {index + 1}: {speech.breath_text(breath)}\n")
  }

  text
}

fn run(command: Command) {
  match command {
    :say(sentence) => io.with_stdout(add => add(transcript(sentence)))
    :rules => io.with_stdout(add => add(grammar.standard_text()))
  }
}

fn main() -> u8 {
  command = cli.read<Command>("frost") catch e { return cli.report(e) }
  run(command) catch e { return io.report(1, "frost: {e}") }

  0
}
