test "words know their lines" {
  words = parse("\u{feff}Chapter One\r\n\r\nIt was\nlate.")
  expect words.map(word => word.key) == ["chapter", "one", "it", "was", "late"]
  expect words.map(word => word.line) == [1, 1, 3, 3, 4]
}

test "a sentence ends at its stop or with its paragraph, but not at a title or a line's end" {
  words = parse("One\n\n“Go!” Mr. Ash\nleft. Why? So\n* * *\nEnd")
  expect words.map(word => word.sentence) == [1, 2, 3, 3, 3, 4, 5, 6]
}

test "punctuation that stands alone is quoted, but isn't a word" {
  words = parse("— Wait – a well-known\nname !")
  expect words.map(word => word.key) == ["wait", "a", "well", "known", "name"]
  expect quote(words) == "— Wait – a well-known name !"
}

test "a sign is a word, unless its line has no others" {
  words = parse("# Sums\n===\n2 + 2\n+ + +\nEnd")
  expect words.map(word => word.key) == ["sums", "2", "+", "2", "end"]
}

test "any text can be read, and every word can be spoken" (text: Text) {
  expect parse(text).all(word => not word.key.is_empty())
}

table Token | text: Str    | keys: Str {
  plain     | "Go"         | "go"
  stopped   | "“now.”"     | "now"
  compound  | "well-known" | "well known"
  number    | "-3.5%"      | "-3.5%"
  sign      | "&"          | "and"
  dash      | "—"          | ""
  stars     | "***"        | ""
  new_line  | "\n"         | ""
}

test "every word is read once and in order, whatever stands around it" (tokens: List<Token>) {
  var expected = List<(Text, Int)>(), line = 1
  for token in tokens {
    if token is :new_line { line += 1 }
    for key in token.keys.words() { expected.push((key, line)) }
  }

  words = parse(tokens.map(token => token.text).join(" "))
  expect words.map(word => (word.key, word.line)) == expected
}

test "a quotation's margin and a word's angle brackets aren't signs" {
  words = parse("> He said <go on> now\n> > if x > 5")
  expect words.map(word => word.key) == ["he", "said", "go", "on", "now", "if", "x", ">", "5"]
}
