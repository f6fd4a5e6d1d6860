// Says what a word is, and when two are the same. The script and the takes both go through here.
import unicode

// Returns what's left of a word without its case and its silent punctuation, so that "Don’t!"
// equals "dont", but "3.5" isn't "35". It's empty for something that isn't spoken, such as "***".
pub fn key(word: Str) -> Text {
  chars = unicode.name_key(word).char_list()
  var kept = ""
  for at, c in chars {
    if c == '&' {
      kept.add("and")
    } else if is_minus(chars, at) {
      kept.push('-')
    } else if is_apostrophe(c) {
      if changes_sound(chars, at) { kept.push('\'') }
    } else if not is_silent(chars, at) {
      kept.push_char(c)
    }
  }

  kept
}

fn is_silent(chars: [Char], at: Size) -> Bool {
  c = chars[at]
  if not unicode.is_punctuation_or_symbol(c) { return unicode.is_default_ignorable(c) }
  if is_sign(c) { return false }

  follows_digit = is_digit_at(chars, at - 1)
  follows_letter = is_letter_at(chars, at - 1)
  precedes_digit = is_digit_at(chars, at + 1)
  match c {
    '#' => not (follows_letter or precedes_digit)  // "C#" and "#1", but not a heading's "# ".
    '.' => not precedes_digit or follows_letter    // "3.5" and ".5", but not "No.5".
    ',' => not (follows_digit and precedes_digit) or separates_thousands(chars, at)
    else => not (follows_digit and precedes_digit)
  }
}

fn is_apostrophe(c: Char) -> Bool { c is '\'' | '’' }

// "We'll", "we're" and "she'd" are other words without it, and so is 5'1, but "it's" sounds as
// "its".
fn changes_sound(chars: [Char], at: Size) -> Bool {
  if is_digit_at(chars, at - 1) and is_digit_at(chars, at + 1) { return true }
  is_letter_at(chars, at - 1) and chars.get(at + 1) is some('d' | 'l' | 'r')
}

// These are read aloud as words.
pub fn is_sign(c: Char) -> Bool {
  c is '%' | '‰' | '°' | '+' | '−' | '±' | '×' | '÷' | '=' | '@' | '§'
    or unicode.category(c) is :currency_symbol
}

fn is_digit_at(chars: [Char], at: Int) -> Bool { chars.get(at) is some(c) and unicode.is_digit(c) }

fn is_letter_at(chars: [Char], at: Int) -> Bool {
  chars.get(at) is some(c) and unicode.is_letter(c)
}

fn separates_thousands(chars: [Char], at: Size) -> Bool {
  [1, 2, 3].all(ahead => is_digit_at(chars, at + ahead)) and not is_digit_at(chars, at + 4)
}

// The dash of "-5", "(-.5)" or "-$5", but not that of "3-5" or "so--5".
fn is_minus(chars: [Char], at: Size) -> Bool {
  if chars[at] is not '-' | '–' | '−' { return false }
  has_prefix = chars.get(at + 1) is some(next) and (next == '.' or is_sign(next))
  is_digit_at(chars, if has_prefix { at + 2 } else { at + 1 })
    and chars[..at].all(c => c is '(' | '[' | '"' | '\'' | '“' | '‘' | '«')
}

// A recognizer puts brackets around a sound that isn't speech, as in "[breath]", "<unk>" or
// "(sighs)". One parenthesis alone is only punctuation. So are any brackets in the script.
pub fn is_mark(heard: Str) -> Bool {
  bare = unicode.trim_where(heard, c => c.is_space() or c is '.' | ',')
  bare.chars.any(c => c is '[' | ']' | '<' | '>' | '{' | '}')
    or (bare.starts_with("(") and bare.ends_with(")"))
}

// The key of a word in a take. A mark's is empty, as no script word's is.
pub fn heard_key(heard: Str) -> Text {
  if is_mark(heard) { "" } else { key(heard) }
}

// A minus sign and a fraction's slash belong to their number.
fn is_separator(chars: [Char], at: Size) -> Bool {
  match chars[at] {
    '-' | '‐' | '‑' | '–' | '—' | '…' => not is_minus(chars, at)
    '/' => not (is_digit_at(chars, at - 1) and is_digit_at(chars, at + 1))
    else => false
  }
}

// Splits text at spaces, and after dashes, since a recognizer may write "well-known" as one word or
// as two. Each part keeps its punctuation, and the last one before a gap ends with a space, so the
// parts can be joined again.
pub fn split(text: Str) -> List<Text> {
  var parts = List<Text>()
  for chunk in unicode.words(text) {
    chars = chunk.char_list()
    var part = ""
    for at, c in chars {
      part.push_char(c)
      if is_separator(chars, at) or part.ends_with("...") { parts.push(replace(edit part, "")) }
    }

    if not part.is_empty() { parts.push(part) }
    parts[parts.size - 1].add(" ")
  }

  parts
}
