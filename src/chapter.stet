// A script together with every usable reading of each of its words.
import ./readings { Reading }
import ./script
import ./spelling
import ./studio { Studio }
import ./takes { Take }

// For each take and each word in it, the index of the script word that it was matched to.
pub type Places = List<List<Int?>>

pub type Chapter {
  pub readonly script: List<script.Word>,
  pub readonly takes: List<Take>,
  pub readonly places: Places,
  pub readonly readings: List<List<Reading>>,  // for each script word, oldest first
}
  claim @readings.size == @script.size and fits(@script, @takes, @places)
  claim every at, found in @readings {
    every reading in found { is_reading_of(@script, @takes, @places, at, reading) }
  }

  // No reading is overlooked.
  claim every take_index, row in @places {
    every word_index, place in row {
      if place is some(at)
          and not @takes[take_index].is_rejected
          and readings.is_word_clear(@takes[take_index], word_index) {
        has_reading(@readings[at], take_index, word_index)
      }
    }
  }

pub spec fn fits(words: [script.Word], all: [Take], places: [List<Int?>]) -> Bool {
  places.size == all.size and every take_index, row in places {
    row.size == all[take_index].words.size and every place in row {
      if place is some(at) { 0 <= at < words.size }
    }
  }
}

// The reading is a word of a take, and neither is rejected. It was matched to the script word `at`,
// and all that it says of itself is true.
pub spec fn is_reading_of(
  words: [script.Word],
  all: [Take],
  places: [List<Int?>],
  at: Int,
  reading: Reading,
) -> Bool {
  recording = all.get(reading.take_index) else return false
  heard = recording.words.get(reading.word_index) else return false
  written = words.get(at) else return false
  row = places.get(reading.take_index) else return false
  not recording.is_rejected
    and readings.is_word_clear(recording, reading.word_index)
    and row.get(reading.word_index) is some(some(place))
    and place == at
    and reading.day == recording.day
    and reading.is_misread
      == (spelling.is_mark(heard.text) or spelling.key(heard.text) != written.key)
    and readings.is_cut_before(recording, reading.word_index, reading.cut_before)
    and readings.is_cut_after(recording, reading.word_index, reading.cut_after)
    and reading.precedes_rejected != readings.is_clear_after(recording, reading.word_index)
}

pub spec fn has_reading(found: [Reading], take_index: Int, word_index: Int) -> Bool {
  any reading in found {
    reading.take_index == take_index and reading.word_index == word_index
  }
}

// Python's places don't fit the takes or the script.
pub data BadMatch {}

// Nothing is known about the places, so they're checked here. Whether a word was misread is decided
// here too, so no answer from Python can pass off a wrong word as a right one.
pub fn Chapter.new(words: [script.Word], all: [Take], places: [List<Int?>]) -> Chapter {
  claim succeeds == fits(words, all, places)
  claim if succeeds {
    result.script == words and result.takes == all and result.places == places
  }

  if places.size != all.size { fail BadMatch {} }
  for take_index, row in places {
    if row.size != all[take_index].words.size { fail BadMatch {} }
    if row.any(place => place is some(at) and not (0 <= at < words.size)) { fail BadMatch {} }
  }

  var found = List.filled(words.size, List<Reading>())
  for take_index, recording in all {
    if recording.is_rejected { continue }
    for word_index, heard in recording.words {
      at = places[take_index][word_index] else continue
      if recording.overlaps_rejected(heard.start_ms, heard.end_ms) { continue }
      found[at].push(Reading {
        take_index,
        word_index,
        day: recording.day,
        is_misread: spelling.heard_key(heard.text) != words[at].key,
        cut_before: readings.cut_before(recording, word_index),
        cut_after: readings.cut_after(recording, word_index),
        precedes_rejected: readings.precedes_rejected(recording, word_index),
      })
    }
  }

  Chapter { script: words, takes: all, places, readings: found }
}

// Asks the old module where each take belongs.
pub fn Chapter.matched(words: [script.Word], all: [Take]) -> Chapter {
  claim if succeeds { result.script == words and result.takes == all }

  // The old module is asked about each take in turn, and its answers are kept as they are.
  claim if succeeds {
    Studio.match_take.calls.size == all.size and every index, call in Studio.match_take.calls {
      call.args.script == words.map(word => word.key)
        and call.args.sentence_starts == script.sentence_starts(words)
        and call.args.take_words == all[index].words.map(word => spelling.heard_key(word.text))
        and call.args.near == all[index].near_word
        and call.result == result.places[index]
    }
  }

  keys = words.map(word => word.key)
  starts = script.sentence_starts(words)
  var places = Places()
  for recording in all {
    take_words = recording.words.map(word => spelling.heard_key(word.text))
    places.push(Studio.match_take(keys, starts, take_words, recording.near_word))
  }

  Chapter.new(words, all, places)
}
