// Reads a file of rules, each of which renames, ignores or drops the rows that match its pattern.
import unicode

pub data Rule { line: Int, pattern: Pattern, action: Action }
pub type Action = rename(Text) | ignore | drop

// The text before the first star, between the stars, and after the last one, if there is a star.
// It's split once because it may be tried on millions of steps, for which lib/glob is too slow.
pub type Pattern { first: Text, middle: List<Text>, last: Text? }

pub fn Pattern.new(text: Str) -> Pattern {
  var pieces = text.split('*').map(piece => Text(piece))
  first = pieces.remove(0)
  last = pieces.pop()
  Pattern { first, middle: pieces, last }
}

pub fn Pattern.matches(self, step: Str) -> Bool {
  claim never panics
  claim terminates

  last = @last else return step == @first
  after_first = step.bytes.strip_prefix(@first) else return false
  var rest = after_first.strip_suffix(last) else return false

  // Taking each piece as early as it comes leaves the most room for the others.
  for piece in @middle { rest = rest.cut_bytes(piece).1 else return false }
  true
}

pub type Fate = kept | ignored | dropped

// What the rules make of each of a log's steps, and the lines of the rules that apply to none.
pub data Steps { names: List<Text>, fates: List<Fate>, unused_lines: List<Int> }

// The position of the first rule that matches. Only a proof's text can be too large to match.
spec fn rule_for(rules: [Rule], step: Str) -> Int? {
  rules.find_where(rule => step.size <= Size.max_items() and rule.pattern.matches(step))
}

spec fn is_outcome(name: Str, fate: Fate, rules: [Rule], step: Str) -> Bool {
  at = rule_for(rules, step) else return name == step and fate == :kept
  match rules[at].action {
    :rename(new_name) => name == new_name and fate == :kept
    :ignore => fate == :ignored
    :drop => fate == :dropped
  }
}

// `written` has the steps as the log has them.
pub spec fn Steps.follow(self, rules: [Rule], written: [Text]) -> Bool {
  @names.size == written.size
    and @fates.size == written.size
    and every at, step in written { is_outcome(@names[at], @fates[at], rules, step) }
}

pub fn apply(rules: [Rule], take names: List<Text>) -> Steps {
  // Only the first rule that matches applies, and a new name isn't matched again.
  claim result.follow(rules, old names)

  var fates = List.filled(names.size, Fate.kept)
  var is_used = List.filled(rules.size, false)
  for step, edit name in names {
    invariant every done in 0..step {
      is_outcome(names[done], fates[done], rules, (old names)[done])
    }

    at = rules.find_where(rule => rule.pattern.matches(name)) else continue
    is_used[at] = true
    match rules[at].action {
      :rename(new_name) => name = new_name
      :ignore => fates[step] = :ignored
      :drop => fates[step] = :dropped
    }
  }

  var unused_lines = List<Int>()
  for at, rule in rules {
    if not is_used[at] { unused_lines.push(rule.line) }
  }

  Steps { names, fates, unused_lines }
}

pub data BadRule { line: Int, problem: Problem }

pub table Problem | reason: Str {
  not_utf8        | "the text isn't UTF-8"
  unknown_rule    | "a rule has to begin with rename, ignore or drop"
  no_arrow        | "a rename needs => between its pattern and its name"
  empty_pattern   | "the pattern is empty"
  empty_name      | "the name is empty"
}

pub fn BadRule.message(self) -> Text { "line {@line}: {@problem.reason}" }

pub fn parse(bytes: [u8]) -> List<Rule> {
  without_bom = bytes.strip_prefix("\u{feff}") else bytes
  var rules = List<Rule>()
  for at, written in without_bom.split('\n').list() {
    line = at + 1
    text = unicode.trim(written.utf8() else fail BadRule { line, problem: :not_utf8 })
    if text.is_empty() or text.starts_with("#") { continue }
    (pattern, action) = parse_rule(text) catch problem { fail BadRule { line, problem } }
    rules.push(Rule { line, pattern, action })
  }

  rules
}

fn parse_rule(text: Str) -> (Pattern, Action) {
  (word, rest) = cut_at_space(text)
  match word {
    "rename" => {
      (pattern, some(name)) = rest.cut_text("=>") else fail Problem.no_arrow
      (parse_pattern(pattern), :rename(parse_name(name)))
    }
    "ignore" => (parse_pattern(rest), :ignore)
    "drop" => (parse_pattern(rest), :drop)
    else => fail Problem.unknown_rule
  }
}

fn cut_at_space(text: Str) -> (Str, Str) {
  for (at, char) in unicode.char_indices(text) {
    if char.is_space() { return (text[..at], text[at..]) }
  }

  (text, "")
}

fn parse_pattern(text: Str) -> Pattern {
  pattern = unicode.trim(text)
  if pattern.is_empty() { fail Problem.empty_pattern }
  Pattern(pattern)
}

fn parse_name(text: Str) -> Str {
  name = unicode.trim(text)
  if name.is_empty() { fail Problem.empty_name }
  name
}
