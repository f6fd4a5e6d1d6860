// One reading of one word, and where the take can be cut around it.
import time { Date }
import ./takes { Milliseconds, Stretch, Take, Word }

// A clip keeps half of the pause at each end, so that a splice has a pause of the usual length.
// This limit leaves out most of a long wait, as for a page turn.
const most_room_ms = 1000

// A word that's listed as taking no time was said somewhere nearby, so it needs a clear pause.
const least_pause_by_untimed_ms = 300

pub data Cut { at_ms: Milliseconds, pause_ms: Milliseconds }

pub data Reading {
  take_index: Size,
  word_index: Size,  // within the take
  day: Date,
  is_misread: Bool,
  cut_before: Cut?,  // none if a cut there could clip a word
  cut_after: Cut?,
  // A rejected stretch keeps a clip from playing on to the take's next word.
  precedes_rejected: Bool,
}

// Which side of a word a pause or a cut is on.
pub type Side = before | after

// How many of a take's words come before the pause on that side of this one.
spec fn words_before(index: Int, side: Side) -> Int {
  match side {
    :before => index
    :after => index + 1
  }
}

// The first `count` words are over by this time, and none of the others has begun.
pub spec fn divides(words: [Word], count: Int, at_ms: Int) -> Bool {
  every index, word in words {
    if index < count { word.end_ms <= at_ms } else { at_ms <= word.start_ms }
  }
}

// Each rejected stretch is over by the first time, or hasn't begun by the second.
pub spec fn is_clear(recording: Take, from_ms: Int, to_ms: Int) -> Bool {
  every stretch in recording.rejected_stretches {
    stretch.end_ms <= from_ms or to_ms <= stretch.start_ms
  }
}

pub spec fn is_word_clear(recording: Take, index: Int) -> Bool {
  recording.words.get(index) is some(word) and is_clear(recording, word.start_ms, word.end_ms)
}

// No rejected stretch lies between this word and the next, if there is one.
pub spec fn is_clear_after(recording: Take, index: Int) -> Bool {
  if recording.words.get(index) is some(word) and recording.words.get(index + 1) is some(next) {
    is_clear(recording, word.end_ms, next.start_ms)
  }
}

pub fn precedes_rejected(recording: Take, index: Size) -> Bool {
  require index < recording.words.size
  claim result == not is_clear_after(recording, index)

  next = recording.words.get(index + 1) else return false
  recording.overlaps_rejected(recording.words[index].end_ms, next.start_ms)
}

// How long the take is silent after its first `count` words. It's negative if two words overlap.
pub spec fn silence_ms(recording: Take, count: Int) -> Int {
  from_ms = recording.words.get(count - 1)?.end_ms else 0
  to_ms = recording.words.get(count)?.start_ms else recording.length_ms
  to_ms - from_ms
}

// How far the stretch is from that side of the word. It's negative if it isn't wholly on that side.
pub spec fn distance_ms(word: Word, side: Side, stretch: Stretch) -> Int {
  match side {
    :before => word.start_ms - stretch.end_ms
    :after => stretch.start_ms - word.end_ms
  }
}

// The silence on that side of a word, as far as the nearest rejected stretch.
pub spec fn pause_ms(recording: Take, index: Int, side: Side) -> Int {
  word = recording.words.get(index) else return 0
  silent_ms = silence_ms(recording, words_before(index, side))
  distances = recording.rejected_stretches.map(stretch => distance_ms(word, side, stretch))
  min(silent_ms, distances.filter(ms => ms >= 0).min() else silent_ms)
}

// How much of that pause a clip keeps: half, and at most a second.
pub spec fn kept_ms(recording: Take, index: Int, side: Side) -> Int {
  min(pause_ms(recording, index, side) / 2, 1000)
}

// The take can be cut after its first `count` words: the words there don't overlap, and if either
// takes no time, they're at least 300 ms apart.
spec fn can_cut(recording: Take, count: Int) -> Bool {
  silence_ms(recording, count) >= 0 and every index in count - 1..count + 1 {
    if recording.words.get(index) is some(word) and word.start_ms == word.end_ms {
      silence_ms(recording, count) >= 300
    }
  }
}

// A clip can start just before this word, or end just after it. If the word takes no time, its
// 300 ms have to be clear of any rejected stretch too.
pub spec fn can_cut_at(recording: Take, index: Int, side: Side) -> Bool {
  word = recording.words.get(index) else return false
  can_cut(recording, words_before(index, side))
    and if word.start_ms == word.end_ms { pause_ms(recording, index, side) >= 300 }
}

data Pause { start_ms: Milliseconds, end_ms: Milliseconds } where start_ms <= end_ms

// Returns the silence after the take's first `count` words, or none if it can't be cut there.
fn pause_after(recording: Take, count: Size) -> Pause? {
  require count <= recording.words.size
  claim if result is some(pause) {
    divides(recording.words, count, pause.start_ms)
      and divides(recording.words, count, pause.end_ms)
      and pause.end_ms <= recording.length_ms
  }

  // Between words that have their times, a cut is only refused where any time would clip a word.
  claim if result is none and not borders_untimed_word(recording.words, count) {
    every at_ms: Int { not divides(recording.words, count, at_ms) }
  }

  words = recording.words
  start_ms = if count == 0 { 0 } else { words[count - 1].end_ms }
  end_ms = if count == words.size { recording.length_ms } else { words[count].start_ms }
  least_ms = if borders_untimed_word(words, count) { least_pause_by_untimed_ms } else { 0 }
  if end_ms - start_ms >= least_ms { Pause { start_ms, end_ms } } else { none }
}

fn borders_untimed_word(words: [Word], count: Size) -> Bool {
  words.get(count - 1)?.takes_no_time() == true or words.get(count)?.takes_no_time() == true
}

fn Pause.length_ms(self) -> Milliseconds { @end_ms - @start_ms }
fn Pause.room_ms(self) -> Milliseconds { min(@length_ms() / 2, most_room_ms) }

fn Pause.is_enough_for(self, word: Word) -> Bool {
  not word.takes_no_time() or @length_ms() >= least_pause_by_untimed_ms
}

// A word that starts and ends at a cut could be on either side of it.
pub spec fn has_no_word_just_at(words: [Word], at_ms: Int) -> Bool {
  every word in words { word.start_ms != at_ms or word.end_ms != at_ms }
}

// There's a cut wherever there can be one. It has the take's own pause, and is in no word.
pub spec fn is_cut(recording: Take, index: Int, side: Side, cut: Cut?) -> Bool {
  made = cut else return not can_cut_at(recording, index, side)
  can_cut_at(recording, index, side)
    and made.pause_ms == pause_ms(recording, index, side)
    and divides(recording.words, words_before(index, side), made.at_ms)
    and has_no_word_just_at(recording.words, made.at_ms)
    and made.at_ms <= recording.length_ms
}

pub spec fn is_cut_before(recording: Take, index: Int, cut: Cut?) -> Bool {
  word = recording.words.get(index) else return false
  is_cut(recording, index, :before, cut)
    and if cut is some(made) {
      made.at_ms == word.start_ms - kept_ms(recording, index, :before)
    }
}

pub spec fn is_cut_after(recording: Take, index: Int, cut: Cut?) -> Bool {
  word = recording.words.get(index) else return false
  is_cut(recording, index, :after, cut)
    and if cut is some(made) {
      made.at_ms == word.end_ms + kept_ms(recording, index, :after)
    }
}

pub fn cut_before(recording: Take, index: Size) -> Cut? {
  require index < recording.words.size
  claim is_cut_before(recording, index, result)

  var pause = try pause_after(recording, index)
  for stretch in recording.rejected_stretches {
    if pause.start_ms < stretch.end_ms <= pause.end_ms { pause.start_ms = stretch.end_ms }
  }

  if not pause.is_enough_for(recording.words[index]) { return none }
  Cut { at_ms: pause.end_ms - pause.room_ms(), pause_ms: pause.length_ms() }
}

pub fn cut_after(recording: Take, index: Size) -> Cut? {
  require index < recording.words.size
  claim is_cut_after(recording, index, result)

  var pause = try pause_after(recording, index + 1)
  for stretch in recording.rejected_stretches {
    if pause.start_ms <= stretch.start_ms < pause.end_ms { pause.end_ms = stretch.start_ms }
  }

  if not pause.is_enough_for(recording.words[index]) { return none }
  Cut { at_ms: pause.start_ms + pause.room_ms(), pause_ms: pause.length_ms() }
}

// A stretch that misses each word of a run, and each pause between them, misses all of the run.
pub proof fn run_is_clear(recording: Take, first: Int, last: Int) {
  require 0 <= first <= last < recording.words.size
  require every index in first..last + 1 {
    is_word_clear(recording, index) and (index == last or is_clear_after(recording, index))
  }

  claim is_clear(recording, recording.words[first].start_ms, recording.words[last].end_ms)
  decreases last - first

  if first < last { run_is_clear(recording, first, last - 1) }
}

pub proof fn kept_pause_is_clear(recording: Take, index: Int, side: Side) {
  require 0 <= index < recording.words.size
  claim every stretch in recording.rejected_stretches {
    distance = distance_ms(recording.words[index], side, stretch)
    distance < 0 or kept_ms(recording, index, side) <= distance
  }
}
