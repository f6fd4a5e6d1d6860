// The recordings, each with the words that were heard in it and their times.
import json { Json }
import time { Date }
import unicode
import ./spelling

pub type Milliseconds = Int where it >= 0

pub data Word {
  text: Text,
  start_ms: Milliseconds,
  end_ms: Milliseconds,
  is_later_part: Bool = false,  // as "known" is, if "well-known" is one entry
} where start_ms <= end_ms

pub fn Word.takes_no_time(self) -> Bool { @start_ms == @end_ms }

pub data Stretch { start_ms: Milliseconds, end_ms: Milliseconds } where start_ms < end_ms

pub type Take {
  pub readonly name: Text,
  pub readonly day: Date,
  pub readonly is_rejected: Bool,
  pub readonly length_ms: Milliseconds,
  pub readonly near_word: Size?,  // an index into the script, for a passage that it has twice
  pub readonly words: List<Word>,
  pub readonly rejected_stretches: List<Stretch> = [],  // from the notes, in any order
}
  claim are_in_order(@words)
  claim every word in @words { word.end_ms <= @length_ms }

pub fn Take.with_rejected_stretches(self, stretches: [Stretch]) -> Take {
  Take { ..self, rejected_stretches: stretches }
}

// A rejected stretch overlaps the time between these two. Touching at an edge isn't overlapping.
pub fn Take.overlaps_rejected(self, from_ms: Milliseconds, to_ms: Milliseconds) -> Bool {
  @rejected_stretches.any(stretch => stretch.start_ms < to_ms and from_ms < stretch.end_ms)
}

// Words may overlap, but a later one never starts or ends before an earlier one does.
pub spec fn are_in_order(words: [Word]) -> Bool {
  every later in 0..words.size {
    every earlier in 0..later {
      words[earlier].start_ms <= words[later].start_ms
        and words[earlier].end_ms <= words[later].end_ms
    }
  }
}

type Name = Text where not it.is_blank(), "can't be blank"
type WordNumber = Size where it >= 1, "must be 1 or more"

// A recognizer may list one of these by itself, and give it times, but it isn't a sound.
fn is_lone_punctuation(text: Str) -> Bool {
  unicode.trim(text) is "," | "." | ";" | ":" | "!" | "?"
}

// One item of a take's words, as the file has it. The times of lone punctuation mean nothing, so
// they can be anything.
pub data Entry { text: Text, start_ms: Int, end_ms: Int }
  where start_ms >= 0 or is_lone_punctuation(text), "start_ms must be at least 0",
    end_ms >= 0 or is_lone_punctuation(text), "end_ms must be at least 0",
    start_ms <= end_ms or is_lone_punctuation(text), "a word can't end before it starts"

fn Entry.sound(self) -> Word? {
  claim (result is none) == [",", ".", ";", ":", "!", "?"].has(unicode.trim(@text))
  claim if result is some(word) {
    word.text == @text and word.start_ms == @start_ms and word.end_ms == @end_ms
  }

  if is_lone_punctuation(@text) { return none }
  Word { text: @text, start_ms: @start_ms, end_ms: @end_ms }
}

// A take as the file has it.
pub data ListedTake {
  name: Name,
  day: Date,
  rejected: Bool = false,
  length_ms: Milliseconds,
  near_word: WordNumber? = none,
  words: List<Entry>,
}

ListedTake is Json

pub data Invalid { message: Text }

fn find_disorder(words: [Word]) -> Size? {
  claim (result is none) == are_in_order(words)

  for at in 1..words.size {
    if words[at].start_ms < words[at - 1].start_ms or words[at].end_ms < words[at - 1].end_ms {
      return at
    }
  }

  none
}

fn is_punctuation(text: Str) -> Bool {
  spelling.key(text).is_empty() and not spelling.is_mark(text)
}

// The parts of "well-known" each get the whole entry's times. That leaves no pause between them, so
// they can't be cut apart. Punctuation that takes no time isn't a sound, and has no parts.
fn split_compound(word: Word) -> List<Word> {
  claim result.is_empty() == (word.start_ms == word.end_ms and is_punctuation(word.text))
  claim every part in result {
    part.start_ms == word.start_ms and part.end_ms == word.end_ms
  }

  claim if result.size == 1 { result[0].text == word.text.trim() }

  // The middle of "[door slams shut]" would pass for speech.
  claim if spelling.is_mark(word.text) { result.size == 1 }

  if word.takes_no_time() and is_punctuation(word.text) { return [] }
  parts = spelling.split(word.text).filter(part => not spelling.key(part).is_empty())
  if parts.size < 2 or spelling.is_mark(word.text) {
    return [Word { ..word, text: word.text.trim() }]
  }

  List.filled_by(parts.size, at => Word { ..word, text: parts[at].trim(), is_later_part: at > 0 })
}

// The take says all that the file does of it, and nothing else.
spec fn is_take_of(listed: ListedTake, recording: Take) -> Bool {
  recording.name == listed.name
    and recording.day == listed.day
    and recording.is_rejected == listed.rejected
    and recording.length_ms == listed.length_ms
    and recording.near_word.map(index => index + 1) == listed.near_word
    and recording.rejected_stretches.is_empty()
    and recording.words == listed.words.filter_map(entry => entry.sound()).flat_map(split_compound)
}

spec fn has_possible_times(listed: ListedTake) -> Bool {
  sounds = listed.words.filter_map(entry => entry.sound())
  are_in_order(sounds) and every word in sounds { word.end_ms <= listed.length_ms }
}

pub fn Take.new(listed: ListedTake) -> Take {
  claim if has_possible_times(listed) { succeeds }
  claim if succeeds { is_take_of(listed, result) }

  sounds = listed.words.filter_map(entry => entry.sound())
  words = sounds.flat_map(split_compound)
  proof parts_keep_order(sounds)
  if find_disorder(words) is some(at) {
    fail invalid_word(listed.name, words[at], "is out of order")
  }

  if words.first_where(word => word.end_ms > listed.length_ms) is some(late) {
    fail invalid_word(listed.name, late, "ends after the take does")
  }

  Take {
    name: listed.name,
    day: listed.day,
    is_rejected: listed.rejected,
    length_ms: listed.length_ms,
    near_word: listed.near_word.map(number => number - 1),
    words,
  }
}

fn invalid_word(name: Str, word: Word, problem: Str) -> Invalid {
  Invalid { message: "take {name}: \"{word.text}\" at {word.start_ms} ms {problem}" }
}

// What the editor heard in place of a take's words from `start` up to `end`.
pub data Correction { start: Size, end: Size, text: Text } where start < end

// The corrections are in order among the first `count` words, and no two share a word.
pub fn are_apart(corrections: [Correction], count: Int) -> Bool {
  every index, correction in corrections {
    correction.end <= count and (index == 0 or corrections[index - 1].end <= correction.start)
  }
}

// Each correction's words give way to one entry, which lasts as long as they all did.
pub fn Take.corrected(self, corrections: [Correction]) -> Take {
  require are_apart(corrections, @words.size)
  claim identical(result, Take { ..self, words: result.words })
  claim if corrections.is_empty() { result.words == @words }

  var words = List<Word>(), done: Size = 0
  for correction in corrections {
    words.extend(@words[done..correction.start])
    words.append(split_compound(Word {
      text: correction.text,
      start_ms: @words[correction.start].start_ms,
      end_ms: @words[correction.end - 1].end_ms,
    }))

    done = correction.end
  }

  words.extend(@words[done..])
  Take { ..self, words }
}

// Those of one day keep the file's order.
fn oldest_first(listing: [ListedTake]) -> List<ListedTake> {
  claim is_permutation(result, listing)
  claim every later in 1..result.size { result[later - 1].day <= result[later].day }

  listing.sorted_by(listed => listed.day)
}

// There's one take for each that's listed, from the oldest to the newest.
spec fn are_takes_of(listing: [ListedTake], all: [Take]) -> Bool {
  by_day = oldest_first(listing)
  all.size == listing.size
    and every index, recording in all { is_take_of(by_day[index], recording) }
}

spec fn has_no_name_twice(listing: [ListedTake]) -> Bool {
  every later in 0..listing.size {
    every earlier in 0..later { listing[earlier].name != listing[later].name }
  }
}

fn find_repeated_name(listing: [ListedTake]) -> Text? {
  claim (result is none) == has_no_name_twice(listing)

  var names = Set<Text>()
  for at, listed in listing {
    invariant every name in names {
      any earlier in 0..at { listing[earlier].name == name }
    }

    if not names.add(listed.name) { return listed.name }
  }

  none
}

spec fn are_acceptable(listing: [ListedTake]) -> Bool {
  has_no_name_twice(listing) and every listed in listing { has_possible_times(listed) }
}

fn from_listing(listing: [ListedTake]) -> List<Take> {
  claim if are_acceptable(listing) { succeeds }
  claim if succeeds { are_takes_of(listing, result) }

  // The edit list goes by names, so a rejected take's name mustn't be on one that can be used.
  claim if succeeds {
    every listed in listing {
      every recording in result {
        if recording.name == listed.name { recording.is_rejected == listed.rejected }
      }
    }
  }

  if find_repeated_name(listing) is some(name) {
    fail Invalid { message: "two takes are named {name}" }
  }

  oldest_first(listing).map(listed => Take.new(listed))
}

pub fn parse(source: [u8]) -> List<Take> {
  claim if succeeds {
    json.decode_strict<List<ListedTake>>(source) returns listing and are_takes_of(listing, result)
  }

  claim if json.decode_strict<List<ListedTake>>(source) returns listing
      and are_acceptable(listing) {
    succeeds
  }

  // This is strict so that a misspelled "rejected" can't let a take back in.
  listing = json.decode_strict<List<ListedTake>>(source) catch e { fail Invalid { message: "{e}" } }
  from_listing(listing)
}

proof fn parts_keep_order(words: [Word]) {
  claim every part in words.flat_map(split_compound) {
    any word in words {
      part.start_ms == word.start_ms and part.end_ms == word.end_ms
    }
  }

  claim if are_in_order(words) { are_in_order(words.flat_map(split_compound)) }
  decreases words.size

  if words.size > 0 { parts_keep_order(words[..words.size - 1]) }
}
