// Finds the words of a take that the editor's notes replace.
import ./note_syntax { Phrase, Problem, Target }
import ./script
import ./spelling
import ./takes { Correction, Word }

// The words of one correction become one entry, which would hide a longer silence from the report.
const longest_spanned_pause_ms = 3000

fn follows_long_pause(words: [Word], at: Size) -> Bool {
  words[at].start_ms - words[at - 1].end_ms > longest_spanned_pause_ms
}

// The parts of a compound all start together, so this never takes just some of them.
fn fix_for(words: [Word], target: Target, text: Str) -> Correction {
  (first_ms, last_ms) = match target {
    :at(ms) => (ms, ms)
    :within(stretch) => (stretch.start_ms, stretch.end_ms - 1)
  }

  start = words.partition_point(word => word.start_ms < first_ms)
  end = words.partition_point(word => word.start_ms <= last_ms)
  if start == end { fail Problem.no_entry }
  for at in start + 1..end {
    if follows_long_pause(words, at) { fail Problem.long_pause }
  }

  Correction { start, end, text }
}

// The fixes are kept in the take's order, whatever order they come in.
pub fn add_fix(edit fixes: List<Correction>, words: [Word], target: Target, text: Str) {
  fix = fix_for(words, target, text)
  at = fixes.partition_point(other => other.end <= fix.start)
  if fixes.get(at) is some(next) and next.start < fix.end { fail Problem.fixed_twice }
  fixes.insert(at, fix)
}

// The phrases of the `always` notes, by their first word.
pub type Phrases = Map<Text, List<Phrase>>

fn is_in_script(phrase: Phrase, written: [script.Word]) -> Bool {
  for start in 0..=written.size - phrase.keys.size {
    if every at, key in phrase.keys { written[start + at].key == key } { return true }
  }

  false
}

pub fn add_phrase(edit phrases: Phrases, phrase: Phrase, written: [script.Word]) {
  if is_in_script(phrase, written) { fail Problem.in_script }
  edit alike = phrases.get_or_insert(phrase.keys[0], [])
  if alike.any(other => other.keys == phrase.keys) { fail Problem.phrase_twice }
  alike.push(phrase)
}

// Whole entries, from the word `start` on, have just the phrase's words and no long pause.
fn is_run_of(phrase: Phrase, words: [Word], keys: [Text], start: Size) -> Bool {
  end = start + phrase.keys.size
  end <= words.size
    and keys[start..end] == phrase.keys
    and not words[start].is_later_part
    and words.get(end)?.is_later_part != true
    and every at in start + 1..end { not follows_long_pause(words, at) }
}

fn longest_run(phrases: Phrases, words: [Word], keys: [Text], start: Size) -> Correction? {
  alike = try phrases.get(keys[start])
  found = alike.filter(phrase => is_run_of(phrase, words, keys, start))
  longest = try found.max_by(phrase => phrase.keys.size)
  Correction { start, end: start + longest.keys.size, text: longest.text }
}

// Returns the fixes and the phrases' runs among the other words, in the take's order.
pub fn all_for(words: [Word], fixes: [Correction], phrases: Phrases) -> List<Correction> {
  // A word that's fixed gets an empty key, as a mark does, and no phrase has one.
  var keys = words.map(word => spelling.heard_key(word.text))
  for fix in fixes {
    for edit key in keys[fix.start..fix.end] { key.clear() }
  }

  var found = copy fixes, at: Size = 0
  while at < words.size {
    if longest_run(phrases, words, keys, at) is some(run) {
      at = run.end
      found.push(run)
    } else {
      at += 1
    }
  }

  found.sorted_by(correction => correction.start)
}
