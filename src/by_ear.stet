// Finds the places in an edit that the editor should listen to. They don't change the edit.
import ./chapter { Chapter }
import ./edit_list
import ./readings { Reading }
import ./score { Pick }
import ./spelling
import ./takes { Milliseconds }

const longest_unlisted_pause_ms = 3000

// A take's words from `start` up to `end`.
pub data Run { take_index: Size, start: Size, end: Size }

pub data Silence { take_index: Size, start_ms: Milliseconds, length_ms: Milliseconds }

pub type Finding = cut_out(Run) | silence(Silence)

// What there is to check just before the script's word `at`.
pub data Spot { at: Size, finding: Finding }

// None of the run's words is matched, and it reaches a matched word or the take's edge both ways.
spec fn is_whole_run(whole: Chapter, run: Run) -> Bool {
  row = whole.places.get(run.take_index) else return false
  run.start <= run.end <= row.size
    and row.get(run.start - 1) is not some(none)
    and row.get(run.end) is not some(none)
    and every index in run.start..run.end { row[index] is none }
}

spec fn is_all_marks(whole: Chapter, run: Run) -> Bool {
  every index in run.start..run.end {
    if whole.takes.get(run.take_index) is some(recording)
        and recording.words.get(index) is some(word) {
      spelling.is_mark(word.text)
    }
  }
}

spec fn follows(run: Run, reading: Reading) -> Bool {
  run.take_index == reading.take_index and run.start == reading.word_index + 1
}

spec fn precedes(run: Run, reading: Reading) -> Bool {
  run.take_index == reading.take_index and run.end == reading.word_index
}

spec fn is_speech_beside(whole: Chapter, run: Run, left: Reading, right: Reading) -> Bool {
  (follows(run, left) or precedes(run, right))
    and is_whole_run(whole, run)
    and not is_all_marks(whole, run)
}

spec fn is_pause_after(whole: Chapter, pause: Silence, reading: Reading) -> Bool {
  recording = whole.takes.get(reading.take_index) else return false
  pause.take_index == reading.take_index
    and recording.words.get(reading.word_index)?.end_ms == pause.start_ms
    and pause.length_ms == readings.silence_ms(recording, reading.word_index + 1)
}

// The rule in README.md and NOTES.md for what's listed just before the script's word `at`.
pub spec fn is_due(whole: Chapter, path: [Pick], at: Int, finding: Finding) -> Bool {
  (some(left), some(right)) = (score.picked(path, at - 1), score.picked(path, at)) else return false
  match finding {
    :cut_out(run) => edit_list.is_boundary(path, at)
      and whole.script.get(at - 1)?.sentence == whole.script.get(at)?.sentence
      and is_speech_beside(whole, run, left, right)
    :silence(pause) => not edit_list.is_boundary(path, at)
      and is_pause_after(whole, pause, left)
      and pause.length_ms > 3000
  }
}

// At one splice, the run that follows the first clip comes before the other.
spec fn is_listed_first(left: Reading, first: Finding, second: Finding) -> Bool {
  (:cut_out(earlier), :cut_out(later)) = (first, second) else return false
  follows(earlier, left) and not follows(later, left)
}

spec fn comes_before(path: [Pick], first: Spot, second: Spot) -> Bool {
  if first.at != second.at { return first.at < second.at }
  score.picked(path, first.at - 1) is some(left)
    and is_listed_first(left, first.finding, second.finding)
}

pub spec fn are_in_order(path: [Pick], spots: [Spot]) -> Bool {
  every index in 1..spots.size { comes_before(path, spots[index - 1], spots[index]) }
}

spec fn is_matched(whole: Chapter, reading: Reading) -> Bool {
  whole.places.get(reading.take_index)?.get(reading.word_index) is some(some(_))
}

fn unmatched_after(whole: Chapter, reading: Reading) -> Run {
  proved require is_matched(whole, reading)
  claim every run: Run {
    (run == result) == (follows(run, reading) and is_whole_run(whole, run))
  }

  row = whole.places[reading.take_index]
  start = reading.word_index + 1
  var end = start
  while end < row.size and row[end] is none { end += 1 }
  Run { take_index: reading.take_index, start, end }
}

fn unmatched_before(whole: Chapter, reading: Reading) -> Run {
  proved require is_matched(whole, reading)
  claim every run: Run {
    (run == result) == (precedes(run, reading) and is_whole_run(whole, run))
  }

  row = whole.places[reading.take_index]
  var start = reading.word_index
  while start > 0 and row[start - 1] is none { start -= 1 }
  Run { take_index: reading.take_index, start, end: reading.word_index }
}

fn has_speech(whole: Chapter, run: Run) -> Bool {
  claim result == not is_all_marks(whole, run)

  whole.takes[run.take_index].words[run.start..run.end].any(word => not spelling.is_mark(word.text))
}

fn findings_at_splice(whole: Chapter, left: Reading, right: Reading) -> List<Finding> {
  proved require is_matched(whole, left), is_matched(whole, right)
  claim every finding: Finding {
    result.has(finding) == (finding is :cut_out(run) and is_speech_beside(whole, run, left, right))
  }

  claim every index in 1..result.size { is_listed_first(left, result[index - 1], result[index]) }

  var findings = List<Finding>()
  first = unmatched_after(whole, left)
  second = unmatched_before(whole, right)
  if has_speech(whole, first) { findings.push(:cut_out(first)) }
  if has_speech(whole, second) and second != first { findings.push(:cut_out(second)) }
  findings
}

fn findings_in_clip(whole: Chapter, left: Reading, right: Reading) -> List<Finding> {
  words = whole.takes[left.take_index].words
  start_ms = words[left.word_index].end_ms
  length_ms = words[right.word_index].start_ms - start_ms
  if length_ms <= longest_unlisted_pause_ms { return [] }
  [:silence(Silence { take_index: left.take_index, start_ms, length_ms })]
}

fn findings_before(whole: Chapter, path: [Pick], at: Size) -> List<Finding> {
  proved require score.is_valid(whole.readings, path), 1 <= at < path.size
  claim every finding: Finding { result.has(finding) == is_due(whole, path, at, finding) }
  claim are_in_order(path, result.map(finding => Spot { at, finding }))

  (some(left), some(right)) = (path[at - 1], path[at]) else return []
  if score.continues(left, right) { return findings_in_clip(whole, left, right) }
  if whole.script[at - 1].sentence != whole.script[at].sentence { return [] }
  findings_at_splice(whole, left, right)
}

pub fn spots_in(whole: Chapter, path: [Pick]) -> List<Spot> {
  proved require score.is_valid(whole.readings, path)
  claim every spot: Spot {
    result.has(spot) == is_due(whole, path, spot.at, spot.finding)
  }

  claim are_in_order(path, result)

  var spots = List<Spot>()
  for at in 1..path.size {
    invariant every spot: Spot {
      spots.has(spot) == (spot.at < at and is_due(whole, path, spot.at, spot.finding))
    }

    invariant are_in_order(path, spots)

    spots.append(findings_before(whole, path, at).map(finding => Spot { at, finding }))
  }

  spots
}
