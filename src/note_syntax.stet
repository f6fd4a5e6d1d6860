// Parses one line of the editor's notes. notes.stet checks it against the takes, and applies it.
import unicode
import ./spelling
import ./takes { Milliseconds, Stretch }

// Says where the entries that a fix replaces start.
pub type Target = at(Milliseconds) | within(Stretch)

// The keys of the words that a recognizer gives, and what's really said wherever it does.
pub data Phrase { keys: List<Text>, text: Text } where not keys.is_empty()

pub type Note =
  | fix(name: Text, target: Target, text: Text)
  | always(Phrase)
  | reject(name: Text, stretch: Stretch)

// Why the notes are refused.
pub table Problem | message: Str {
  no_form         | "expected fix TAKE TIME = TEXT, always WORDS = TEXT or reject TAKE FROM-TO"
  bad_time        | "expected a time such as 0:04.260, or a stretch such as 0:05.000-0:05.400"
  unknown_take    | "there's no take with that name"
  empty_stretch   | "the stretch doesn't end after it starts"
  late_stretch    | "the stretch ends after the take does"
  no_new_text     | "the new text has no word or mark"
  no_entry        | "no word of the take starts there"
  long_pause      | "the fix spans a pause of over 3,000 ms"
  fixed_twice     | "the fix shares a word with an earlier one"
  no_old_words    | "the left side has no words"
  old_mark        | "the left side has a mark"
  phrase_twice    | "an earlier always has the same words"
  in_script       | "the script itself has those words, so this would spoil right readings"
}

// Reads a time as the report prints it, such as 61:01.005.
fn parse_time(text: Str) -> Milliseconds? {
  (minutes, some(rest)) = text.cut(':') else return none
  (seconds, some(thousandths)) = rest.cut('.') else return none
  if minutes.size > 1 and minutes.starts_with("0") { return none }
  if seconds.size != 2 or thousandths.size != 3 { return none }

  within_minute_ms = 1000 * (try seconds.parse_digits(10)) + (try thousandths.parse_digits(10))
  if within_minute_ms >= 60_000 { return none }
  minutes.parse_digits(10)?.checked_mul(60_000)?.checked_add(within_minute_ms)
}

fn parse_target(text: Str) -> Target {
  (start, rest) = text.cut('-')
  start_ms = parse_time(start) else fail Problem.bad_time
  end = rest else return :at(start_ms)
  end_ms = parse_time(end) else fail Problem.bad_time
  if end_ms <= start_ms { fail Problem.empty_stretch }
  :within(Stretch { start_ms, end_ms })
}

// A take's name may have spaces, so the time is what follows the last one.
fn parse_place(text: Str) -> (Text, Target) {
  (name, some(times)) = text.cut_last(' ') else fail Problem.no_form
  (name, parse_target(times))
}

// Returns what's before the first " = ", and the new text.
fn parse_change(text: Str) -> (Text, Text) {
  (left, some(right)) = text.cut_text(" = ") else fail Problem.no_form
  if spelling.keys(right).is_empty() and not spelling.is_mark(right) { fail Problem.no_new_text }
  (left, right)
}

fn parse_phrase(change: Str) -> Phrase {
  (left, text) = parse_change(change)
  if spelling.is_mark(left) or spelling.split(left).any(part => spelling.is_mark(part)) {
    fail Problem.old_mark
  }

  keys = spelling.keys(left)
  if keys.is_empty() { fail Problem.no_old_words }
  Phrase { keys, text }
}

// Returns none for a blank line or a comment.
pub fn parse(line: Str) -> Note? {
  content = unicode.trim(line)
  if content.is_empty() or content.starts_with("#") { return none }
  (verb, some(rest)) = content.cut(' ') else fail Problem.no_form
  match verb {
    "fix" => {
      (place, text) = parse_change(rest)
      (name, target) = parse_place(place)
      :fix(name, target, text)
    }
    "always" => :always(parse_phrase(rest))
    "reject" => {
      (name, :within(stretch)) = parse_place(rest) else fail Problem.no_form
      :reject(name, stretch)
    }
    else => fail Problem.no_form
  }
}
