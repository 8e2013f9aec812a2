fn refusal(bytes: [u8]) -> Text {
  _ = parse(bytes) catch e { return e.message() }
  "accepted"
}

test "each rule is read with its line, and blank lines and comments are skipped" {
  text = "\u{feff}# pages\n\nrename /order/* => done\n \n  # noise\nignore ping*\ndrop /a b #c"
  expect parse(text.replace("\n", each("\n", "\r\n"))) == [
    Rule { line: 3, pattern: Pattern("/order/*"), action: :rename("done") },
    Rule { line: 6, pattern: Pattern("ping*"), action: :ignore },
    Rule { line: 7, pattern: Pattern("/a b #c"), action: :drop },
  ]
  expect parse(each("", "\n", "# drop *")) == []
}

test "a rename is split at its first arrow, and no other rule is split" {
  expect parse("rename a==>b => *\nignore a => b") == [
    Rule { line: 1, pattern: Pattern("a="), action: :rename("b => *") },
    Rule { line: 2, pattern: Pattern("a => b"), action: :ignore },
  ]
}

test "any kind of space is dropped from around a line, a pattern and a name" {
  space = each(" ", "\t", "  ", "\u{a0}", "\u{3000}")
  expect parse("_rename_a b_=>_c d_\n_\n_#".replace("_", space))
    == [Rule { line: 1, pattern: Pattern("a b"), action: :rename("c d") }]
}

test "a bad rule is refused with its line" {
  top = "# pages\n\nignore ping\n"
  expect refusal(top + each("keep a", "Drop a", "dropa", "drop*", "a => b", "rename=>b"))
    == "line 4: a rule has to begin with rename, ignore or drop"
  expect refusal(top + each("rename", "rename a", "rename a = > b", "rename a -> b"))
    == "line 4: a rename needs => between its pattern and its name"
  expect refusal(top + each("ignore", "drop \u{a0}", "rename => b", "rename =>"))
    == "line 4: the pattern is empty"
  expect refusal(top + each("rename a =>", "rename a=>\u{a0}\n")) == "line 4: the name is empty"
  expect refusal(concat([top, each("drop ", "# "), [0xff]])) == "line 4: the text isn't UTF-8"
}

test "a pattern matches a whole step, and only a star is special" {
  expect Pattern("/order/*/done").matches(each("/order//done", "/order/7/done", "/order/a/\n/done"))
  expect not Pattern("/order/*/done")
    .matches(each("/order/done", "/Order/7/done", "/order/7/done/", "x/order/7/done"))

  expect Pattern(`a?[bc].\*`).matches(`a?[bc].\z`)
  expect not Pattern(`a?[bc].\*`).matches(each(`ax[bc].\z`, `a?b.\z`, `a?[bc]x\z`, "a?[bc].*"))
}

// Tries every run of characters for each star.
fn plainly_matches(pattern: [Char], step: [Char]) -> Bool {
  first = pattern.first() else return step.is_empty()
  if first != '*' {
    return step.first() == first and plainly_matches(pattern[1..], step[1..])
  }

  for run in 0..=step.size {
    if plainly_matches(pattern[1..], step[run..]) { return true }
  }

  false
}

fn all_texts(letters: [Str], max_length: Int) -> List<Text> {
  if max_length == 0 { return [""] }
  var texts: List<Text> = [""]
  for rest in all_texts(letters, max_length - 1) {
    for letter in letters { texts.push(letter + rest) }
  }

  texts
}

test "every short pattern matches just the short steps that a plain search says it does" {
  steps = all_texts(["a", "é"], 5)
  for text in all_texts(["a", "é", "*"], 6) {
    pattern = Pattern(text)
    expect steps.filter(step => pattern.matches(step))
      == steps.filter(step => plainly_matches(text.char_list(), step.char_list()))
  }
}

test "a pattern with many stars is quick to rule out" {
  expect not Pattern("*a".repeat(50) + "*b*").matches("a".repeat(100_000))
}
