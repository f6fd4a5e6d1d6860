// Says what a word is, and when two are the same. The script and the takes both go through here.
import unicode
import ./angle_brackets

// Returns what's left of a word without its case, its spaces and its silent punctuation, so that
// "Don’t!" equals "dont", but "3.5" isn't "35". It's empty for something that isn't spoken, such as
// "***".
pub fn key(word: Str) -> Text { unicode.words(word).map(chunk_key).join("") }

// A chunk has no spaces. Each is judged alone, as in the script, so "« -5" has a minus and "- 5"
// hasn't.
fn chunk_key(chunk: Str) -> Text {
  chars = unicode.name_key(chunk).char_list()
  var kept = ""
  for at, c in chars {
    if c == '&' {
      kept.add("and")
    } else if is_number_dash(chars, at) {
      kept.push('-')
    } else if is_apostrophe(c) {
      if changes_sound(chars, at) { kept.push('\'') }
    } else if not is_silent(chars, at) {
      kept.push_char(c)
    }
  }

  kept
}

fn is_silent(chars: [Char], at: Size) -> Bool {
  c = chars[at]
  if not unicode.is_punctuation_or_symbol(c) { return unicode.is_default_ignorable(c) }
  if angle_brackets.is_bracket(c) { return not angle_brackets.is_sign(chars, at) }
  if is_sign(c) { return false }

  follows_digit = is_digit_at(chars, at - 1)
  follows_letter = is_letter_at(chars, at - 1)
  precedes_digit = is_digit_at(chars, at + 1)
  match c {
    // "C#" and "#1", but not a heading's "# ".
    '#' => not (follows_letter or precedes_digit)
    // "3.5" and ".5", but not "No.5" or "...5".
    '.' => not precedes_digit or follows_letter or chars.get(at - 1) == '.'
    // "~5", but not "~ The End ~".
    '~' => not begins_number(chars, at + 1)
    ',' => not (follows_digit and precedes_digit) or separates_thousands(chars, at)
    else => not (follows_digit and precedes_digit)
  }
}

fn is_apostrophe(c: Char) -> Bool { c is '\'' | '’' | '‘' | '`' | '´' }

// "We'll", "we're" and "she'd" are other words without it, and so is 5'1, but "it's" sounds as
// "its".
fn changes_sound(chars: [Char], at: Size) -> Bool {
  if is_digit_at(chars, at - 1) and is_digit_at(chars, at + 1) { return true }
  is_letter_at(chars, at - 1) and chars.get(at + 1) is some('d' | 'l' | 'r')
}

// These are read aloud as words, wherever they stand.
pub fn is_sign(c: Char) -> Bool {
  if angle_brackets.is_bracket(c) or c is '~' | '|' { return false }
  c is '%' | '‰' | '‱' | '°' | '℃' | '℉' | '′' | '\u{2033}' | '@' | '§' | '¶' | '©' | '№'
    or unicode.category(c) is :math_symbol | :currency_symbol
}

fn is_sign_at(chars: [Char], at: Int) -> Bool { chars.get(at) is some(c) and is_sign(c) }

fn is_digit_at(chars: [Char], at: Int) -> Bool { chars.get(at) is some(c) and unicode.is_digit(c) }

fn is_letter_at(chars: [Char], at: Int) -> Bool {
  chars.get(at) is some(c) and unicode.is_letter(c)
}

fn separates_thousands(chars: [Char], at: Size) -> Bool {
  [1, 2, 3].all(ahead => is_digit_at(chars, at + ahead)) and not is_digit_at(chars, at + 4)
}

// As "5", ".5" and "$5" do.
fn begins_number(chars: [Char], at: Int) -> Bool {
  has_prefix = chars.get(at) == '.' or is_sign_at(chars, at)
  is_digit_at(chars, if has_prefix { at + 1 } else { at })
}

// The hyphens, the figure dash, the en dash and the minus sign.
fn is_short_dash(c: Char) -> Bool { c is '-' | '\u{2010}'..='\u{2013}' | '\u{2212}' }

// The minus of "-5" or "(-$5)", or the "to" of "3-5", but not the dash of "B-52" or "so--5".
fn is_number_dash(chars: [Char], at: Size) -> Bool {
  if not (is_short_dash(chars[at]) and begins_number(chars, at + 1)) { return false }
  before = chars.get(at - 1) else return true
  unicode.is_digit(before)
    or (unicode.is_punctuation_or_symbol(before) and not is_short_dash(before))
}

// A recognizer puts brackets around a sound that isn't speech, as in "[breath]", "<unk>" or
// "(sighs)". One parenthesis alone is only punctuation. So are any brackets in the script.
pub fn is_mark(heard: Str) -> Bool {
  bare = unicode.trim_where(heard, c => c.is_space() or c is '.' | ',')
  bare.chars.any(c => c is '[' | ']' | '<' | '>' | '{' | '}')
    or (bare.starts_with("(") and bare.ends_with(")"))
}

// The key of a word in a take. A mark's is empty, as no script word's is.
pub fn heard_key(heard: Str) -> Text {
  if is_mark(heard) { "" } else { key(heard) }
}

// The key of each word that the text has.
pub fn keys(text: Str) -> List<Text> {
  split(text).map(part => key(part)).filter(found => not found.is_empty())
}

// A minus sign, a range's dash and a fraction's slash belong to their number.
fn is_separator(chars: [Char], at: Size) -> Bool {
  match chars[at] {
    '…' => true
    '/' => not (is_digit_at(chars, at - 1) and is_digit_at(chars, at + 1))
    else => unicode.category(chars[at]) is :dash_punctuation and not is_number_dash(chars, at)
  }
}

// Splits text at spaces, and after dashes, since a recognizer may write "well-known" as one word or
// as two. Each part keeps its punctuation, and the last one before a gap ends with a space, so the
// parts can be joined again.
pub fn split(text: Str) -> List<Text> {
  var parts = List<Text>()
  for chunk in unicode.words(text) {
    chars = chunk.char_list()
    var part = ""
    for at, c in chars {
      part.push_char(c)
      ends_ellipsis = part.ends_with("...") and chars.get(at + 1) != '.'
      if is_separator(chars, at) or ends_ellipsis { parts.push(replace(edit part, "")) }
    }

    if not part.is_empty() { parts.push(part) }
    parts[parts.size - 1].add(" ")
  }

  parts
}
