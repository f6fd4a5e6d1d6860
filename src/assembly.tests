// Compares the assembly with a slow model, which is written from README.md and works on the takes'
// times. It tries every edit of a four-word script.
import time { Date }
import ./script
import ./takes { Entry, ListedWord, Take }

const script_words = ["one", "two", "three", "four"]

type Slip = right | misread | extra | skipped | again

table Gap | ms: Int {
  overlap | -50
  touch   | 0
  short   | 100
  long    | 400
}

type Start = Int where 0 <= it <= 3
type Said = List<(Slip, Gap)> where it.size <= 5
data Retake { start: Start, said: Said, is_second_day: Bool, is_rejected: Bool }
type Retakes = List<Retake> where it.size <= 4

// Builds the places by hand, so the test covers matches that the stand-in would never make.
fn chapter_from(retakes: [Retake]) -> Chapter {
  var all = List<Take>(), places = chapter.Places()
  for index, retake in retakes.sorted_by(one => one.is_second_day) {
    var words = List<ListedWord>(), row = List<Int?>(), now = 60, next: Int = retake.start
    for (slip, gap) in retake.said {
      if slip is :skipped { next += 1 }
      if slip is :again { next = max(next - 1, 0) }
      place: Int? = if slip is :extra or next > 3 { none } else { next }
      text = if place is some(at) and slip is not :misread { script_words[at] } else { "um" }
      words.push(ListedWord { text, start_ms: now + gap.ms, end_ms: now + gap.ms + 200 })
      row.push(place)
      now += gap.ms + 200
      if place is not none { next += 1 }
    }

    day = Date.of(2027, 1, if retake.is_second_day { 2 } else { 1 }) else panic("a real day")
    entry = Entry {
      name: "{index}",
      day,
      rejected: retake.is_rejected,
      length_ms: now + 250,
      words,
    }

    all.push(Take.new(entry))
    places.push(row)
  }

  Chapter.new(script.parse(script_words.join(" ")), all, places)
}

// A take and a word in it.
type Source = (Int, Int)

fn every_edit(whole: Chapter) -> List<List<Source?>> {
  var edits: List<List<Source?>> = [[]]
  for at in 0..4 {
    var sources: List<Source?> = [none]
    for index, row in whole.places {
      for word, place in row {
        if place == at and not whole.takes[index].is_rejected { sources.push((index, word)) }
      }
    }

    edits = edits.flat_map(begun => sources.map(source => begun + [source]))
  }

  edits
}

// The cost of cutting before this word, or none if that would be inside a word.
fn model_cut(recording: Take, word: Int) -> Int? {
  from = recording.words.get(word - 1)?.end_ms else 0
  to = recording.words.get(word)?.start_ms else recording.length_ms
  if to < from { none } else if to - from >= 300 { 0 } else { (305 - (to - from)) / 6 }
}

fn model_score(whole: Chapter, sources: [Source?]) -> Int? {
  var points = 0
  for at, source in sources {
    some((index, word)) = source else {
      points += 1000
      continue
    }

    recording = whole.takes[index]
    if recording.words[word].text != script_words[at] { points += 200 }
    if at == 3 or sources[at + 1] != (index, word + 1) {
      points += try model_cut(recording, word + 1)
    }

    if at == 0 or sources[at - 1] != (index, word - 1) {
      points += try model_cut(recording, word)
      if at > 0 and sources[at - 1] is some((other, _)) {
        points += if whole.takes[other].day == recording.day { 10 } else { 40 }
      }
    }
  }

  points
}

// What's heard when the edit list is played, going by its times alone.
fn played(made: Assembly) -> List<Source?> {
  var heard = List<Source?>()
  for piece in made.pieces {
    if piece.clip is some(clip) {
      for index, word in made.chapter.takes[clip.take_index].words {
        if word.end_ms > clip.from_ms and word.start_ms < clip.to_ms {
          heard.push((clip.take_index, index))
        }
      }
    } else {
      heard.grow_by(piece.end - piece.start, none)
    }
  }

  heard
}

test "the edit list plays as the best of all edits, and both scores are the model's" (
  retakes: Retakes,
) {
  whole = chapter_from(retakes)
  made = Assembly.new(whole)
  edits = every_edit(whole)
  best = edits.filter_map(sources => model_score(whole, sources)).min()

  expect edits.has(played(made))
  expect model_score(whole, played(made)) == best and score.total(made.path) == best

  // The edits are in order of age from the first word on, so this is the newest of the best.
  expect edits.last_where(sources => model_score(whole, sources) == best) == played(made)

  // The last of all edits has the newest reading of every word.
  old_points: Int? = if made.old_edit is :valid(path) { score.total(path) } else { none }
  expect old_points == model_score(whole, edits[edits.size - 1])
}
