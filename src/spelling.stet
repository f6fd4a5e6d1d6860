// Says what a word is, and when two are the same. The script and the takes both go through here.
import unicode

// Returns what's left of a word without its case and punctuation, so that "Don’t!" equals "dont".
// It's empty for something that isn't spoken, such as "***".
pub fn key(word: Str) -> Text {
  var kept = ""
  for c in unicode.name_key(word).chars {
    if c == '&' {
      kept.add("and")
    } else if not unicode.is_punctuation_or_symbol(c) and not unicode.is_default_ignorable(c) {
      kept.push_char(c)
    }
  }

  kept
}

// A recognizer puts brackets around a sound that isn't speech, as in "[breath]", "<unk>" or
// "(sighs)". One parenthesis alone is only punctuation. So are any brackets in the script.
pub fn is_mark(heard: Str) -> Bool {
  bare = unicode.trim_where(heard, c => c.is_space() or c is '.' | ',')
  bare.chars.any(c => c is '[' | ']' | '<' | '>' | '{' | '}')
    or (bare.starts_with("(") and bare.ends_with(")"))
}

// The key of a word in a take. A mark's is empty, as no script word's is.
pub fn heard_key(heard: Str) -> Text {
  if is_mark(heard) { "" } else { key(heard) }
}

fn is_separator(c: Char) -> Bool { c is '-' | '‐' | '‑' | '–' | '—' | '…' | '/' }

// Splits text at spaces, and after dashes, since a recognizer may write "well-known" as one word or
// as two. Each part keeps its punctuation, and the last one before a gap ends with a space, so the
// parts can be joined again.
pub fn split(text: Str) -> List<Text> {
  var parts = List<Text>()
  for chunk in unicode.words(text) {
    var part = ""
    for c in chunk.chars {
      part.push_char(c)
      if is_separator(c) or part.ends_with("...") { parts.push(replace(edit part, "")) }
    }

    if not part.is_empty() { parts.push(part) }
    parts[parts.size - 1].add(" ")
  }

  parts
}

test "a key ignores case, punctuation and how an accent was typed" {
  expect key("“Don’t!”") == "dont" and key("don't") == "dont"
  expect key("CAFE\u{301}") == key("café") and key("café") != key("cafe")
  expect key("***") == "" and key("&") == "and" and key("42,") == "42"
}

test "a word in brackets is a mark, and one with other punctuation isn't" {
  expect is_mark(
    each("[breath]", " [BREATH].", "[clears", "throat]", "<unk>", "\{cough}", "(sighs),")
  )
  expect not is_mark(each("breath", "“Breath!”", "(see", "below),", "friend(s)", ""))
}

test "text is split at spaces and after dashes" {
  expect split(" A well-known\tman—or...not ") == ["A ", "well-", "known ", "man—", "or...", "not "]
  expect split("") == [] and split("so—") == ["so— "]
}
