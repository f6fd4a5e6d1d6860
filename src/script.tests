test "words know their lines" {
  words = parse("\u{feff}Chapter One\r\n\r\nIt was\nlate.")
  expect words.map(word => word.key) == ["chapter", "one", "it", "was", "late"]
  expect words.map(word => word.line) == [1, 1, 3, 3, 4]
}

test "a sentence ends at its stop or with its paragraph, but not at a title or a line's end" {
  words = parse("One\n\n“Go!” Mr. Ash\nleft. Why? So\n* * *\nEnd")
  expect words.map(word => word.sentence) == [1, 2, 3, 3, 3, 4, 5, 6]
  expect sentence_starts(words) == [0, 1, 2, 5, 6, 7]
}

test "punctuation that stands alone is quoted, but isn't a word" {
  words = parse("— Wait – a well-known\nname !")
  expect words.map(word => word.key) == ["wait", "a", "well", "known", "name"]
  expect quote(words) == "— Wait – a well-known name !"
}

test "a sign is a word, unless its line has no others" {
  words = parse("# Sums\n===\n2 + 2\n+ + +\nEnd")
  expect words.map(word => word.key) == ["sums", "2", "+", "2", "end"]
}

test "any text can be read, and every word can be spoken" (text: Text) {
  expect parse(text).all(word => not word.key.is_empty())
}

table Token | text: Str    | keys: Str {
  plain     | "Go"         | "go"
  stopped   | "“now.”"     | "now"
  compound  | "well-known" | "well known"
  number    | "-3.5%"      | "-3.5%"
  sign      | "&"          | "and"
  dash      | "—"          | ""
  stars     | "***"        | ""
  new_line  | "\n"         | ""
}

test "every word is read once and in order, whatever stands around it" (tokens: List<Token>) {
  var expected = List<(Text, Int)>(), line = 1
  for token in tokens {
    if token is :new_line { line += 1 }
    for key in token.keys.words() { expected.push((key, line)) }
  }

  words = parse(tokens.map(token => token.text).join(" "))
  expect words.map(word => (word.key, word.line)) == expected
}

test "a quotation's margin and a word's angle brackets aren't signs" {
  words = parse("> He said <go on> now\n> > if x > 5")
  expect words.map(word => word.key) == ["he", "said", "go", "on", "now", "if", "x", ">", "5"]
}

fn keys_in(text: Str) -> Text { parse(text).map(word => word.key).join(" ") }

test "a closing bracket belongs to the word before it, whatever punctuation or space is between" {
  (open, close) = each(("<", ">"), ("(", ")"), ("[", "]"), ("\{", "}"))
  between = each("", " ", "—", " —", "— ", "-", "--", "/", "…", "...", " ...", ",", "?—", "”")
  page = "{open}I will{each(" ", "\n", "\n\n")}find you{between}{close} said the voice."
  expect keys_in(page) == "i will find you said the voice"
  expect quote(parse(page)[3..4]) == "you{between}{close}"
}

test "a closing bracket doesn't hide the end of a sentence, or make one" {
  expect sentences("<Go!—> He went") == [1, 2, 2] and sentences("<Go—> he said") == [1, 1, 1]
  expect sentences("<Go!—>, he said") == [1, 1, 1] and sentences("<Go—>. He went") == [1, 2, 2]
  expect keys_in("<https://fsf.org/> Everyone") == "https fsforg everyone"
}

test "an angle bracket that closes nothing is a sign" {
  expect keys_in("3 > 2") == "3 > 2" and keys_in("a -> b") == "a > b"
  expect keys_in("x < y and y > z") == "x < y and y > z"
  expect keys_in("<so—> x > y") == "so x > y" and keys_in("x <y and 3 > 2") == "x y and 3 > 2"
  expect keys_in("<so x > y{each("", "—")}> he said") == "so x > y he said"
}

fn sentences(text: Str) -> List<Int> { parse(text).map(word => word.sentence) }

test "no silent mark after a stop hides it, but for those that carry the sentence on" {
  stop = each(".", "!", "?")
  gap = each("", " ")
  var hiding = ""
  for code in 0..0x20000 {
    c = Char.of(u32(code)) else continue
    if not (unicode.is_punctuation_or_symbol(c) or c == '\u{200b}') { continue }
    found = sentences("Go{stop}{gap}{c} On")
    if spelling.key("{c}").is_empty() and found == [1, 1] { hiding.push_char(c) }
  }

  expect hiding == ",:;"
}

test "an abbreviation in a compound doesn't end its sentence" {
  expect sentences("A U.S.-based firm") == [1, 1, 1, 1] and sentences("Go.--Then") == [1, 2]
}

test "no title ends a sentence, though a word that only resembles one does" {
  expect sentences("Ask {each("Mr", "Mrs", "Ms", "Dr", "St")}. Ash. Go") == [1, 1, 1, 2]
  expect sentences("Ask {each("M", "Miss", "Drs", "1st")}. Go") == [1, 1, 2]
}
