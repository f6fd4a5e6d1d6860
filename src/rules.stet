// What makes an edit valid, and what it scores, in README.md's words and numbers. This goes
// straight from the takes' words and times, and shares no code with score.stet, which is proved to
// agree.
import ./chapter { Chapter }
import ./readings { Side, can_cut_at, is_clear_after, is_word_clear }
import ./spelling

// The indexes of a take and of a word in it, or none for a word that's left for rerecording. An
// edit has one for each script word.
pub type Source = (Int, Int)?

// There's nothing beyond an edit's ends, just as in a gap.
pub spec fn source_at(sources: [Source], at: Int) -> Source {
  if 0 <= at < sources.size { sources[at] } else { none }
}

// The word is in a take that isn't rejected, overlaps no rejected stretch, and was matched to the
// script word `at`.
pub spec fn is_usable(whole: Chapter, at: Int, source: Source) -> Bool {
  (take_index, word_index) = source else return true
  recording = whole.takes.get(take_index) else return false
  row = whole.places.get(take_index) else return false
  not recording.is_rejected
    and is_word_clear(recording, word_index)
    and row.get(word_index) is some(some(place))
    and place == at
}

pub spec fn has_usable_words(whole: Chapter, sources: [Source]) -> Bool {
  sources.size == whole.script.size and every at, source in sources { is_usable(whole, at, source) }
}

// One clip plays straight through both words.
pub spec fn plays_on(whole: Chapter, earlier: Source, later: Source) -> Bool {
  (some(left), some(right)) = (earlier, later) else return false
  recording = whole.takes.get(left.0) else return false
  right.0 == left.0 and right.1 == left.1 + 1 and is_clear_after(recording, left.1)
}

// The pause on that side of the word. It's negative where two words overlap, and a gap has none to
// measure.
spec fn pause_beside(whole: Chapter, source: Source, side: Side) -> Int? {
  (take_index, word_index) = source else return none
  recording = whole.takes.get(take_index) else return none
  readings.pause_ms(recording, word_index, side)
}

spec fn can_cut_beside(whole: Chapter, source: Source, side: Side) -> Bool {
  (take_index, word_index) = source else return true
  recording = whole.takes.get(take_index) else return true
  can_cut_at(recording, word_index, side)
}

pub spec fn cuts_no_word(whole: Chapter, earlier: Source, later: Source) -> Bool {
  plays_on(whole, earlier, later)
    or (can_cut_beside(whole, earlier, :after) and can_cut_beside(whole, later, :before))
}

pub spec fn is_valid(whole: Chapter, sources: [Source]) -> Bool {
  has_usable_words(whole, sources) and every at in 0..sources.size + 1 {
    cuts_no_word(whole, source_at(sources, at - 1), source_at(sources, at))
  }
}

pub spec fn is_read_right(whole: Chapter, at: Int, source: Source) -> Bool {
  (take_index, word_index) = source else return false
  recording = whole.takes.get(take_index) else return false
  heard = recording.words.get(word_index) else return false
  whole.script.get(at) is some(written)
    and not spelling.is_mark(heard.text)
    and spelling.key(heard.text) == written.key
}

pub spec fn word_points(whole: Chapter, at: Int, source: Source) -> Int {
  if source is none { 1000 } else if is_read_right(whole, at, source) { 0 } else { 200 }
}

// A point for each 6 ms, rounded up, by which the pause is under 300 ms. A cut that isn't allowed
// has no pause.
spec fn cut_points(whole: Chapter, source: Source, side: Side) -> Int {
  pause_ms = pause_beside(whole, source, side) else return 0
  if not can_cut_beside(whole, source, side) { return 50 }
  if pause_ms >= 300 { 0 } else { (305 - pause_ms) / 6 }
}

spec fn splice_points(whole: Chapter, earlier: Source, later: Source) -> Int {
  (some(left), some(right)) = (earlier, later) else return 0
  if whole.takes.get(left.0)?.day == whole.takes.get(right.0)?.day { 10 } else { 40 }
}

pub spec fn join_points(whole: Chapter, earlier: Source, later: Source) -> Int {
  if plays_on(whole, earlier, later) { return 0 }
  cut_points(whole, earlier, :after)
    + cut_points(whole, later, :before)
    + splice_points(whole, earlier, later)
}

// The points for the first `count` words, and for the join before each.
pub spec fn points_of_first(whole: Chapter, sources: [Source], count: Int) -> Int {
  if count <= 0 { return 0 }
  source = source_at(sources, count - 1)
  points_of_first(whole, sources, count - 1)
    + join_points(whole, source_at(sources, count - 2), source)
    + word_points(whole, count - 1, source)
}

pub spec fn points(whole: Chapter, sources: [Source]) -> Int {
  points_of_first(whole, sources, sources.size)
    + join_points(whole, source_at(sources, sources.size - 1), none)
}
