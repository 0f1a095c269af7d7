// The branching rules: one for each sound. standard.rules explains the notation.
import ./lines
import ./sounds { Sound }

const max_steps = 100

pub type Degrees = Int where 0 <= it <= 360
pub type Percent = Int where 1 <= it <= 400

pub type Step =
  | forward
  | left(Degrees)
  | right(Degrees)
  | wobble(Degrees)
  | scale(Percent)
  | flip
  | open(Size)  // holds the position just after its `close`
  | close
  | repeat
  | hand_over

// Only `Rule.parse` makes one. So its brackets match, and it can't call a rule without growing
// first, which is why growth always ends.
pub type Rule { pub readonly steps: List<Step> }
  claim @steps.size <= 100

pub type Problem =
  | no_equals_sign
  | unknown_sound(Text)
  | second_rule(Sound)
  | unknown_step(Text)
  | out_of_range(Text)
  | unmatched_bracket
  | call_before_growth
  | too_many_steps

Problem is Shown {
  fn text(self) -> Text {
    match self {
      :no_equals_sign => "expected a sound, = and its steps"
      :unknown_sound(name) => "'{name}' isn't one of {Sound.all.map(s => s.spelling).join(" ")}"
      :second_rule(sound) => "'{sound.spelling}' already has a rule"
      :unknown_step(word) => "'{word}' isn't a step"
      :out_of_range(word) => "'{word}' needs a whole number: 0 to 360 degrees, or 1% to 400%"
      :unmatched_bracket => "the brackets don't match"
      :call_before_growth => "a branch needs an F before self or next, or it would never finish"
      :too_many_steps => "a rule may have {max_steps} steps at most, counting each [ and ]"
    }
  }
}

pub fn Rule.parse(text: Str) -> Rule {
  // For each open bracket, its position and whether the branch had grown before it.
  var brackets = List<(Size, Bool)>(), steps = List<Step>(), has_grown = false
  for word in text.replace("[", " [ ").replace("]", " ] ").words() {
    step = parse_step(word)
    if steps.size >= max_steps { fail Problem.too_many_steps }
    match step {
      :forward => has_grown = true
      :open(_) => brackets.push((steps.size, has_grown))
      :close => {
        (opened_at, had_grown) = brackets.pop() else fail Problem.unmatched_bracket
        steps[opened_at] = :open(steps.size + 1)
        has_grown = had_grown
      }
      :repeat | :hand_over => if not has_grown { fail Problem.call_before_growth }
      :left(_) | :right(_) | :wobble(_) | :scale(_) | :flip => {}
    }

    steps.push(step)
  }

  if not brackets.is_empty() { fail Problem.unmatched_bracket }
  Rule { steps }
}

fn parse_step(word: Str) -> Step {
  if word.strip_suffix("%") is some(digits) { return :scale(parse_percent(digits, word)) }
  if word.strip_prefix("+") is some(digits) { return :left(parse_degrees(digits, word)) }
  if word.strip_prefix("-") is some(digits) { return :right(parse_degrees(digits, word)) }
  if word.strip_prefix("~") is some(digits) { return :wobble(parse_degrees(digits, word)) }
  match word {
    "F" => :forward
    "flip" => :flip
    "[" => :open(0)
    "]" => :close
    "self" => :repeat
    "next" => :hand_over
    else => fail Problem.unknown_step(word)
  }
}

fn parse_degrees(digits: Str, word: Str) -> Degrees {
  number = digits.parse_digits(10) else fail Problem.out_of_range(word)
  Degrees.of(number) else fail Problem.out_of_range(word)
}

fn parse_percent(digits: Str, word: Str) -> Percent {
  number = digits.parse_digits(10) else fail Problem.out_of_range(word)
  Percent.of(number) else fail Problem.out_of_range(word)
}

fn Step.text(self) -> Text {
  match self {
    :forward => "F"
    :left(degrees) => "+{degrees}"
    :right(degrees) => "-{degrees}"
    :wobble(degrees) => "~{degrees}"
    :scale(percent) => "{percent}%"
    :flip => "flip"
    :open(_) => "["
    :close => "]"
    :repeat => "self"
    :hand_over => "next"
  }
}

pub fn Rule.text(self) -> Text {
  @steps.map(step => step.text()).join(" ").replace("[ ", "[").replace(" ]", "]")
}

// Has a rule for each sound, in the order of `Sound.all`.
pub type Grammar { rules: List<Rule> }
  claim @rules.size == Sound.all.size

pub fn Grammar.rule(self, sound: Sound) -> read Rule { @rules[Int(sound)] }

const standard_bytes: [u8] = embed "standard.rules"

pub fn standard_text() -> Str { standard_bytes.utf8() else panic("standard.rules is UTF-8") }

pub fn Grammar.standard() -> Grammar {
  rules = parse_lines(standard_text()) catch _ { panic("standard.rules is well formed") }
  Grammar { rules: Sound.all.map(sound => rules.get(sound) else panic("each sound has a rule")) }
}

// Returns the standard grammar, with the rules in `file` in place of its own.
pub fn Grammar.rewritten(file: [u8]) -> Grammar {
  var grammar = Grammar.standard()
  for sound, rule in parse_lines(file) { grammar.rules[Int(sound)] = rule }
  grammar
}

fn parse_lines(file: [u8]) -> Map<Sound, Rule> {
  var rules = Map<Sound, Rule>()
  lines.read_each(file, :encoding_first, line => add_line(edit rules, line))
  rules
}

fn add_line(edit rules: Map<Sound, Rule>, line: Str) {
  (name, some(steps)) = line.cut('=') else fail Problem.no_equals_sign
  sound =
    Sound.from_spelling(name.trim().lower_ascii()) else fail Problem.unknown_sound(name.trim())
  if rules.has(sound) { fail Problem.second_rule(sound) }
  rules[sound] = Rule.parse(steps)
}
