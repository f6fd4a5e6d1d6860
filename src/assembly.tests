// Compares the assembly with a slow model, which is written from README.md and works on the takes'
// times. It tries every edit of a four-word script.
import time { Date }
import ./script
import ./takes { Entry, ListedTake, Stretch, Take }

const script_words = ["one", "two", "three", "four"]

type Slip = right | misread | extra | skipped | again

table Gap | ms: Int {
  overlap | -50
  touch   | 0
  short   | 100
  long    | 400
}

type Start = Int where 0 <= it <= 3
type Said = List<(Slip, Gap)> where it.size <= 5

// A rejected stretch is in steps of 50 ms, as the words are, so it often touches one.
type Step = Int where 0 <= it <= 40
type Length = Int where 1 <= it <= 8
type Rejects = List<(Step, Length)> where it.size <= 2

data Retake { start: Start, said: Said, rejects: Rejects, is_second_day: Bool, is_rejected: Bool }
type Retakes = List<Retake> where it.size <= 4

// Builds the places by hand, so the test covers matches that the stand-in would never make.
fn chapter_from(retakes: [Retake]) -> Chapter {
  var all = List<Take>(), places = chapter.Places()
  for index, retake in retakes.sorted_by(one => one.is_second_day) {
    var words = List<Entry>(), row = List<Int?>(), now = 60, next: Int = retake.start
    for (slip, gap) in retake.said {
      if slip is :skipped { next += 1 }
      if slip is :again { next = max(next - 1, 0) }
      place: Int? = if slip is :extra or next > 3 { none } else { next }
      text = if place is some(at) and slip is not :misread { script_words[at] } else { "um" }
      words.push(Entry { text, start_ms: now + gap.ms, end_ms: now + gap.ms + 200 })
      row.push(place)
      now += gap.ms + 200
      if place is not none { next += 1 }
    }

    day = Date.of(2027, 1, if retake.is_second_day { 2 } else { 1 }) else panic("a real day")
    listed = ListedTake {
      name: "{index}",
      day,
      rejected: retake.is_rejected,
      length_ms: now + 250,
      words,
    }

    stretches = retake.rejects.map(((step, length)) => Stretch {
      start_ms: 10 + 50 * step,
      end_ms: 10 + 50 * (step + length),
    })

    all.push(Take.new(listed).with_rejected_stretches(stretches))
    places.push(row)
  }

  Chapter.new(script.parse(script_words.join(" ")), all, places)
}

// A take and a word in it.
type Source = (Int, Int)

fn has_rejected(recording: Take, from: Int, to: Int) -> Bool {
  recording.rejected_stretches.any(stretch => max(from, stretch.start_ms) < min(to, stretch.end_ms))
}

fn can_use(recording: Take, word: Int) -> Bool {
  heard = recording.words[word]
  not recording.is_rejected and not has_rejected(recording, heard.start_ms, heard.end_ms)
}

fn every_edit(whole: Chapter) -> List<List<Source?>> {
  var edits: List<List<Source?>> = [[]]
  for at in 0..4 {
    var sources: List<Source?> = [none]
    for index, row in whole.places {
      for word, place in row {
        if place == at and can_use(whole.takes[index], word) { sources.push((index, word)) }
      }
    }

    edits = edits.flat_map(begun => sources.map(source => begun + [source]))
  }

  edits
}

// The cost of cutting before this word, or none if that would be inside a word. The pause is
// measured from the word before if the clip ends there, and otherwise back from this one.
fn model_cut(recording: Take, word: Int, ends_clip: Bool) -> Int? {
  var from: Int = recording.words.get(word - 1)?.end_ms else 0
  var to: Int = recording.words.get(word)?.start_ms else recording.length_ms
  while has_rejected(recording, from, to) {
    if ends_clip { to -= 10 } else { from += 10 }
  }

  if to < from { none } else if to - from >= 300 { 0 } else { (305 - (to - from)) / 6 }
}

fn has_rejected_before(recording: Take, word: Int) -> Bool {
  has_rejected(recording, recording.words[word - 1].end_ms, recording.words[word].start_ms)
}

fn model_score(whole: Chapter, sources: [Source?]) -> Int? {
  var points = 0
  for at, source in sources {
    some((index, word)) = source else {
      points += 1000
      continue
    }

    recording = whole.takes[index]
    if recording.words[word].text != script_words[at] { points += 200 }
    if at == 3 or sources[at + 1] != (index, word + 1) or has_rejected_before(recording, word + 1) {
      points += try model_cut(recording, word + 1, ends_clip: true)
    }

    if at == 0 or sources[at - 1] != (index, word - 1) or has_rejected_before(recording, word) {
      points += try model_cut(recording, word, ends_clip: false)
      if at > 0 and sources[at - 1] is some((other, _)) {
        points += if whole.takes[other].day == recording.day { 10 } else { 40 }
      }
    }
  }

  points
}

// What's heard when the edit list is played, going by its times alone.
fn played(made: Assembly) -> List<Source?> {
  var sources = List<Source?>()
  for piece in made.pieces {
    if piece.clip is some(clip) {
      for index, word in made.chapter.takes[clip.take_index].words {
        if word.end_ms > clip.from_ms and word.start_ms < clip.to_ms {
          sources.push((clip.take_index, index))
        }
      }
    } else {
      sources.grow_by(piece.end - piece.start, none)
    }
  }

  sources
}

test "the edit list plays as the best of all edits, and both scores are the model's" (
  retakes: Retakes,
) {
  whole = chapter_from(retakes)
  made = Assembly.new(whole)
  edits = every_edit(whole)
  best = edits.filter_map(sources => model_score(whole, sources)).min()

  expect edits.has(played(made))
  for piece in made.pieces {
    clip = piece.clip else continue
    expect not has_rejected(whole.takes[clip.take_index], clip.from_ms, clip.to_ms)
  }

  expect model_score(whole, played(made)) == best and score.total(made.path) == best

  // The edits are in order of age from the first word on, so this is the newest of the best.
  expect edits.last_where(sources => model_score(whole, sources) == best) == played(made)

  // The last of all edits has the newest reading of every word.
  old_points: Int? = if made.old_edit is :valid(path) { score.total(path) } else { none }
  expect old_points == model_score(whole, edits[edits.size - 1])
}
