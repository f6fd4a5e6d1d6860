// One reading of one word, and where the take can be cut around it.
import time { Date }
import ./takes { Milliseconds, Take, Word }

// A clip keeps half of the pause at each end, so that a splice has a pause of the usual length.
// This limit leaves out most of a long wait, as for a page turn.
const most_room_ms = 1000

pub data Cut { at_ms: Milliseconds, pause_ms: Milliseconds }

pub data Reading {
  take_index: Size,
  word_index: Size,  // within the take
  day: Date,
  is_misread: Bool,
  cut_before: Cut?,  // none if the word overlaps its neighbor
  cut_after: Cut?,
}

// The first `count` words are over by this time, and none of the others has begun.
pub spec fn divides(words: [Word], count: Int, at_ms: Int) -> Bool {
  every index, word in words {
    if index < count { word.end_ms <= at_ms } else { at_ms <= word.start_ms }
  }
}

data Pause { start_ms: Milliseconds, end_ms: Milliseconds } where start_ms <= end_ms

// Returns the silence after the take's first `count` words, or none if the words there overlap.
fn pause_after(recording: Take, count: Size) -> Pause? {
  require count <= recording.words.size
  claim if result is some(pause) {
    divides(recording.words, count, pause.start_ms)
      and divides(recording.words, count, pause.end_ms)
      and pause.end_ms <= recording.length_ms
  }

  words = recording.words
  start_ms = if count == 0 { 0 } else { words[count - 1].end_ms }
  end_ms = if count == words.size { recording.length_ms } else { words[count].start_ms }
  if start_ms <= end_ms { Pause { start_ms, end_ms } } else { none }
}

fn Pause.length_ms(self) -> Milliseconds { @end_ms - @start_ms }
fn Pause.room_ms(self) -> Milliseconds { min(@length_ms() / 2, most_room_ms) }

pub spec fn can_cut(recording: Take, count: Int, cut: Cut?) -> Bool {
  if cut is some(made) {
    divides(recording.words, count, made.at_ms) and made.at_ms <= recording.length_ms
  }
}

pub fn cut_before(recording: Take, index: Size) -> Cut? {
  require index < recording.words.size
  claim can_cut(recording, index, result)

  pause = try pause_after(recording, index)
  Cut { at_ms: pause.end_ms - pause.room_ms(), pause_ms: pause.length_ms() }
}

pub fn cut_after(recording: Take, index: Size) -> Cut? {
  require index < recording.words.size
  claim can_cut(recording, index + 1, result)

  pause = try pause_after(recording, index + 1)
  Cut { at_ms: pause.start_ms + pause.room_ms(), pause_ms: pause.length_ms() }
}
