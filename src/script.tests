test "words know their lines" {
  words = parse("\u{feff}Chapter One\r\n\r\nIt was\nlate.")
  expect words.map(word => word.key) == ["chapter", "one", "it", "was", "late"]
  expect words.map(word => word.line) == [1, 1, 3, 3, 4]
}

test "a sentence ends at its stop or with its paragraph, but not at a title or a line's end" {
  words = parse("One\n\n“Go!” Mr. Ash\nleft. Why? So\n* * *\nEnd")
  expect words.map(word => word.sentence) == [1, 2, 3, 3, 3, 4, 5, 6]
  expect sentence_starts(words) == [0, 1, 2, 5, 6, 7]
}

test "punctuation that stands alone is quoted, but isn't a word" {
  words = parse("— Wait – a well-known\nname !")
  expect words.map(word => word.key) == ["wait", "a", "well", "known", "name"]
  expect quote(words) == "— Wait – a well-known name !"
}

test "a sign is a word, unless its line has no others" {
  words = parse("# Sums\n===\n2 + 2\n+ + +\nEnd")
  expect words.map(word => word.key) == ["sums", "2", "+", "2", "end"]
}

test "any text can be read, and every word can be spoken" (text: Text) {
  expect parse(text).all(word => not word.key.is_empty())
}

table Item | text: Str    | keys: Str {
  plain    | "Go"         | "go"
  stopped  | "“now.”"     | "now"
  compound | "well-known" | "well known"
  number   | "-3.5%"      | "-3.5%"
  sign     | "&"          | "and"
  dash     | "—"          | ""
  stars    | "***"        | ""
  new_line | "\n"         | ""
}

test "every word is read once and in order, whatever stands around it" (items: List<Item>) {
  var expected = List<(Text, Int)>(), line = 1
  for item in items {
    if item is :new_line { line += 1 }
    for key in item.keys.words() { expected.push((key, line)) }
  }

  words = parse(items.map(item => item.text).join(" "))
  expect words.map(word => (word.key, word.line)) == expected
}

pub fn sentences(text: Str) -> List<Int> { parse(text).map(word => word.sentence) }

test "no silent mark after a stop hides it, but for those that carry the sentence on" {
  stop = each(".", "!", "?")
  gap = each("", " ")
  var hiding = ""
  for code in 0..0x20000 {
    c = Char.of(u32(code)) else continue
    if not (unicode.is_punctuation_or_symbol(c) or c == '\u{200b}') { continue }
    found = sentences("Go{stop}{gap}{c} On")
    if spelling.key("{c}").is_empty() and found == [1, 1] { hiding.push_char(c) }
  }

  expect hiding == ",:;"
}

test "an abbreviation in a compound doesn't end its sentence" {
  expect sentences("A U.S.-based firm") == [1, 1, 1, 1] and sentences("Go.--Then") == [1, 2]
}

test "no title ends a sentence, though a word that only resembles one does" {
  expect sentences("Ask {each("Mr", "Mrs", "Ms", "Dr", "St")}. Ash. Go") == [1, 1, 1, 2]
  expect sentences("Ask {each("M", "Miss", "Drs", "1st")}. Go") == [1, 1, 2]
}
