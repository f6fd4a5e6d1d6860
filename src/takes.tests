import ./samples { spoken }

fn take_json(name: Str, day: Str = "2027-01-04", words: Str = "", more: Str = "") -> Text {
  "\{\"name\": \"{name}\", \"day\": \"{day}\", \"length_ms\": 1000, \"words\": [{words}]{more}}"
}

fn entry_json(text: Str, start_ms: Int, end_ms: Int) -> Text {
  "\{\"text\": \"{text}\", \"start_ms\": {start_ms}, \"end_ms\": {end_ms}}"
}

fn problem_with(listing: Str) -> Text {
  _ = parse("[{listing}]") catch e { return e.message }
  "none"
}

fn problem_with_times(first: (Int, Int), second: (Int, Int)) -> Text {
  words = "{entry_json("x", first.0, first.1)}, {entry_json("y", second.0, second.1)}"
  problem_with(take_json("a", words: words))
}

test "takes are sorted by day, and then stay in the file's order" {
  listing = [take_json("z", "2999-01-01"), take_json("b"), take_json("a")]
  expect parse("[{listing.join(",")}]").map(each_take => each_take.name) == ["b", "a", "z"]
}

test "a take may be rejected, and may say where in the script it belongs" {
  marked = take_json("b", more: `, "rejected": true, "near_word": 7`)
  all = parse("[{take_json("a")}, {marked}]")
  expect not all[0].is_rejected and all[0].near_word is none
  expect all[1].is_rejected and all[1].near_word == 6
}

table Day  | text: Str {
  december | "2026-12-31"
  january  | "2027-01-04"
  far_off  | "9999-01-01"
}

data Listed { day: Day, is_rejected: Bool, start_ms: u8, end_ms: u8 }

test "each take has what the file says of it, and a day's takes keep their order" (
  file: List<Listed>,
) {
  var listing = List<Text>()
  for index, one in file {
    word = entry_json("w{index}", one.start_ms, 500 + Int(one.end_ms))
    listing.push(take_json("{index}", one.day.text, word, ", \"rejected\": {one.is_rejected}"))
  }

  all = parse("[{listing.join(",")}]")
  var at = 0
  for day in Day.all {
    for index, one in file {
      if one.day != day { continue }
      word = Word { text: "w{index}", start_ms: one.start_ms, end_ms: 500 + Int(one.end_ms) }
      expect all[at].name == "{index}" and "{all[at].day}" == day.text
      expect all[at].is_rejected == one.is_rejected
      expect all[at].length_ms == 1000 and all[at].words == [word]
      at += 1
    }
  }

  expect all.size == file.size
}

test "the parts of a compound share its times" {
  all = parse("[{take_json("a", words: entry_json(" well-known", 100, 700))}]")
  expect all[0].words == [
    Word { text: "well-", start_ms: 100, end_ms: 700 },
    Word { text: "known", start_ms: 100, end_ms: 700, is_later_part: true },
  ]
}

table Punctuation | text: Str {
  comma           | ","
  period          | "."
  semicolon       | ";"
  colon           | ":"
  exclamation     | "!"
  question        | "?"
}

table Padding | text: Str {
  bare        | ""
  spaces      | "  "
  tab         | `\t`
  no_break    | "\u{a0}"
}

// The times may be negative, backward, out of order or past the take's end.
type Item =
  | word(pause_ms: u8, length_ms: u8)
  | punctuation(Padding, Punctuation, Padding, start_ms: Int, end_ms: Int)

// The report is made from the takes, so it's the same if they are.
test "a take is the same with or without its lone punctuation, whatever times that has" (
  items: List<Item>,
) {
  var entries = List<Text>(), said = List<Word>(), now = 0
  for item in items {
    match item {
      :word(pause_ms, length_ms) => {
        word = Word { text: "go", start_ms: now + pause_ms, end_ms: now + pause_ms + length_ms }
        if word.end_ms > 1000 { continue }
        entries.push(entry_json(word.text, word.start_ms, word.end_ms))
        said.push(word)
        now = word.end_ms
      }
      :punctuation(before, sign, after, start_ms, end_ms) =>
        entries.push(entry_json("{before.text}{sign.text}{after.text}", start_ms, end_ms))
    }
  }

  expect parse("[{take_json("a", words: entries.join(","))}]")[0].words == said
}

test "any other entry that takes time is a sound" {
  text = each("...", "…", "****", "?!", ", ,", ",,", "-", "”", "，", "[.]", "a,", "")
  expect parse("[{take_json("a", words: entry_json(text, 100, 200))}]")[0].words
    == [Word { text, start_ms: 100, end_ms: 200 }]
}

test "words may touch, overlap or take no time" {
  expect problem_with_times((0, 500), (500, 1000)) == "none"
  expect problem_with_times((0, 600), (500, 1000)) == "none"
  expect problem_with_times((5, 5), (5, 5)) == "none"
}

test "impossible times are refused" {
  expect problem_with_times((500, 600), (499, 700)) == `take a: "y" at 499 ms is out of order`
  expect problem_with_times((0, 600), (100, 599)) == `take a: "y" at 100 ms is out of order`
  expect problem_with_times((0, 1), (2, 1001)) == `take a: "y" at 2 ms ends after the take does`
  expect problem_with_times((0, 1), (3, 2)).contains("a word can't end before it starts")
  expect problem_with_times((-1, 1), (2, 3)).contains("start_ms")
  expect problem_with_times((0, -1), (2, 3)).contains("end_ms")
}

test "a mistake that could let a rejected take in is refused" {
  expect problem_with(take_json("a", more: `, "reject": true`)).contains("reject")
  expect problem_with(take_json("a", more: `, "rejected": null`)).contains("rejected")
  expect problem_with(take_json("a", more: `, "rejected": true, "rejected": false`)) != "none"
  expect problem_with("{take_json("a")}, {take_json("a")}") == "two takes are named a"
}

test "a damaged file is read or refused, and never panics" (position: u16, new_byte: u8?) {
  var source = copy "[{take_json("a", words: entry_json("x-y", 10, 20))}]".bytes
  at = Int(position) % source.size
  if new_byte is some(byte) { source[at] = byte } else { source.truncate(at) }
  _ = parse(source) catch _ {}
}

test "a correction takes the place of its words, from the first's start to the last's end" {
  recording = Take.new(spoken("a", "from Monday to Friday in may"))
  corrections = [
    Correction { start: 1, end: 4, text: "Monday–Friday" },
    Correction { start: 5, end: 6, text: " [a door slams] " },
  ]

  expect recording.corrected(corrections).words == [
    Word { text: "from", start_ms: 600, end_ms: 800 },
    Word { text: "Monday–", start_ms: 820, end_ms: 1460 },
    Word { text: "Friday", start_ms: 820, end_ms: 1460, is_later_part: true },
    Word { text: "in", start_ms: 1480, end_ms: 1680 },
    Word { text: "[a door slams]", start_ms: 1700, end_ms: 1900 },
  ]
}
