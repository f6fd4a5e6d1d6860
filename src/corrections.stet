// Finds the words of a take that the editor's notes replace.
import ./note { Problem, Target }
import ./takes { Correction, Word }

// The words of one correction become one entry, which would hide a longer silence from the report.
const longest_spanned_pause_ms = 3000

fn follows_long_pause(words: [Word], at: Size) -> Bool {
  words[at].start_ms - words[at - 1].end_ms > longest_spanned_pause_ms
}

// The parts of a compound all start together, so this never takes just some of them.
fn fix_for(words: [Word], target: Target, text: Str) -> Correction {
  (first_ms, last_ms) = match target {
    :at(ms) => (ms, ms)
    :within(stretch) => (stretch.start_ms, stretch.end_ms - 1)
  }

  start = words.partition_point(word => word.start_ms < first_ms)
  end = words.partition_point(word => word.start_ms <= last_ms)
  if start == end { fail Problem.no_entry }
  for at in start + 1..end {
    if follows_long_pause(words, at) { fail Problem.long_pause }
  }

  Correction { start, end, text }
}

// The fixes are kept in the take's order, whatever order they come in.
pub fn add_fix(edit fixes: List<Correction>, words: [Word], target: Target, text: Str) {
  fix = fix_for(words, target, text)
  at = fixes.partition_point(other => other.end <= fix.start)
  if fixes.get(at) is some(next) and next.start < fix.end { fail Problem.fixed_twice }
  fixes.insert(at, fix)
}
