// The recordings, each with the words that were heard in it and their times.
import json { Json }
import time { Date }
import ./spelling

pub type Milliseconds = Int where it >= 0

pub data Word { text: Text, start_ms: Milliseconds, end_ms: Milliseconds }
  where start_ms <= end_ms, "a word can't end before it starts"

pub type Take {
  pub readonly name: Text,
  pub readonly day: Date,
  pub readonly is_rejected: Bool,
  pub readonly length_ms: Milliseconds,
  pub readonly near_word: Size?,  // an index into the script, for a passage that it has twice
  pub readonly words: List<Word>,
}
  claim are_in_order(@words)
  claim every word in @words { word.end_ms <= @length_ms }

// Words may overlap, but a later one never starts or ends before an earlier one does.
pub spec fn are_in_order(words: [Word]) -> Bool {
  every later in 0..words.size {
    every earlier in 0..later {
      words[earlier].start_ms <= words[later].start_ms
        and words[earlier].end_ms <= words[later].end_ms
    }
  }
}

type Name = Text where not it.is_blank(), "can't be blank"
type WordNumber = Size where it >= 1, "must be 1 or more"

// A take as the file has it.
pub data Entry {
  name: Name,
  day: Date,
  rejected: Bool = false,
  length_ms: Milliseconds,
  near_word: WordNumber? = none,
  words: List<Word>,
}

Entry is Json

pub data Invalid { message: Text }

fn find_disorder(words: [Word]) -> Size? {
  claim (result is none) == are_in_order(words)

  for at in 1..words.size {
    if words[at].start_ms < words[at - 1].start_ms or words[at].end_ms < words[at - 1].end_ms {
      return at
    }
  }

  none
}

// The parts of "well-known" each get the whole word's times. They overlap, so they can't be cut
// apart.
fn split_compound(word: Word) -> List<Word> {
  parts = spelling.split(word.text).filter(part => not spelling.key(part).is_empty())
  if parts.size < 2 { return [Word { ..word, text: word.text.trim() }] }
  parts.map(part => Word { ..word, text: part.trim() })
}

pub fn Take.new(entry: Entry) -> Take {
  claim if succeeds {
    result.name == entry.name and result.is_rejected == entry.rejected
  }

  words = entry.words.flat_map(split_compound)
  if find_disorder(words) is some(at) {
    fail invalid_word(entry.name, words[at], "is out of order")
  }

  if words.first_where(word => word.end_ms > entry.length_ms) is some(late) {
    fail invalid_word(entry.name, late, "ends after the take does")
  }

  Take {
    name: entry.name,
    day: entry.day,
    is_rejected: entry.rejected,
    length_ms: entry.length_ms,
    near_word: entry.near_word.map(number => number - 1),
    words,
  }
}

fn invalid_word(name: Str, word: Word, problem: Str) -> Invalid {
  Invalid { message: "take {name}: \"{word.text}\" at {word.start_ms} ms {problem}" }
}

// Returns the takes from the oldest to the newest. Those of one day keep the file's order.
pub fn parse(source: [u8]) -> List<Take> {
  // This is strict so that a misspelled "rejected" can't let a take back in.
  entries = json.decode_strict<List<Entry>>(source) catch e { fail Invalid { message: "{e}" } }

  var names = Set<Text>()
  for entry in entries {
    if not names.add(entry.name) { fail Invalid { message: "two takes are named {entry.name}" } }
  }

  entries.sorted_by(entry => entry.day).map(entry => Take.new(entry))
}
