// Finds the places in an edit that the editor should listen to. They don't change the edit.
import ./chapter { Chapter }
import ./readings { Reading }
import ./score { Pick }
import ./spelling
import ./takes { Milliseconds }

const longest_unlisted_pause_ms = 3000

// A take's words from `start` up to `end`.
pub data Run { take_index: Size, start: Size, end: Size }

pub data Silence { take_index: Size, start_ms: Milliseconds, length_ms: Milliseconds }

pub type Finding = cut_out(Run) | silence(Silence)

// What there is to check just before the script's word `at`.
pub data Spot { at: Size, finding: Finding }

fn unmatched_after(whole: Chapter, reading: Reading) -> Run {
  row = whole.places[reading.take_index]
  start = reading.word_index + 1
  var end = start
  while end < row.size and row[end] is none { end += 1 }
  Run { take_index: reading.take_index, start, end }
}

fn unmatched_before(whole: Chapter, reading: Reading) -> Run {
  row = whole.places[reading.take_index]
  var start = reading.word_index
  while start > 0 and row[start - 1] is none { start -= 1 }
  Run { take_index: reading.take_index, start, end: reading.word_index }
}

fn has_speech(whole: Chapter, run: Run) -> Bool {
  whole.takes[run.take_index].words[run.start..run.end].any(word => not spelling.is_mark(word.text))
}

fn findings_at_splice(whole: Chapter, left: Reading, right: Reading) -> List<Finding> {
  var findings = List<Finding>()
  first = unmatched_after(whole, left)
  second = unmatched_before(whole, right)
  if has_speech(whole, first) { findings.push(:cut_out(first)) }
  if has_speech(whole, second) and second != first { findings.push(:cut_out(second)) }
  findings
}

fn findings_in_clip(whole: Chapter, left: Reading, right: Reading) -> List<Finding> {
  words = whole.takes[left.take_index].words
  start_ms = words[left.word_index].end_ms
  length_ms = words[right.word_index].start_ms - start_ms
  if length_ms <= longest_unlisted_pause_ms { return [] }
  [:silence(Silence { take_index: left.take_index, start_ms, length_ms })]
}

fn findings_before(whole: Chapter, path: [Pick], at: Size) -> List<Finding> {
  (some(left), some(right)) = (path[at - 1], path[at]) else return []
  if score.continues(left, right) { return findings_in_clip(whole, left, right) }
  if whole.script[at - 1].sentence != whole.script[at].sentence { return [] }
  findings_at_splice(whole, left, right)
}

pub fn spots_in(whole: Chapter, path: [Pick]) -> List<Spot> {
  var spots = List<Spot>()
  for at in 1..path.size {
    for finding in findings_before(whole, path, at) { spots.push(Spot { at, finding }) }
  }

  spots
}
