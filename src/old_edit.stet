// The edit that the old module would have made. Nothing is assumed of it, so it's checked.
import ./agreement
import ./chapter { Chapter }
import ./readings
import ./rules { Source }
import ./score { Flaw, Pick }
import ./studio { Studio }
import ./takes { Take }

pub type OldEdit =
  | valid(List<Pick>)
  | invalid(Flaw, List<Pick>?)  // It has no path to score if its choices aren't usable readings.

pub fn OldEdit.path(self) -> List<Pick>? {
  match self {
    :valid(path) => path
    :invalid(_, path) => path
  }
}

// The edit is just what the old module chose. It's called valid if and only if it is, and it has a
// score whenever its words can be used.
pub spec fn is_verdict_on(whole: Chapter, choices: [Source], verdict: OldEdit) -> Bool {
  (verdict is :valid(_)) == rules.is_valid(whole, choices) and match verdict {
    :valid(path) | :invalid(_, some(path)) => agreement.is_path_of(whole, path, choices)
      and score.cost(path) == rules.points(whole, choices)
    :invalid(_, none) => not rules.has_usable_words(whole, choices)
  }
}

spec fn are_clear_places(recording: Take, places: [Int?], offered: [Int?]) -> Bool {
  offered.size == places.size and every index, place in offered {
    if readings.is_word_clear(recording, index) { place == places[index] } else { place is none }
  }
}

// The old rule gets the places of every take that isn't rejected, and of no other. It gets none for
// a word that overlaps a rejected stretch.
pub spec fn is_fair_offer(whole: Chapter, offered: [List<Int?>?]) -> Bool {
  offered.size == whole.takes.size and every index, offer in offered {
    match offer {
      some(row) => not whole.takes[index].is_rejected
        and are_clear_places(whole.takes[index], whole.places[index], row)
      none => whole.takes[index].is_rejected
    }
  }
}

fn judge(whole: Chapter, choices: [Source]) -> OldEdit {
  claim is_verdict_on(whole, choices, result)

  if choices.size != whole.script.size { return :invalid(:wrong_length, none) }

  var path = List<Pick>()
  for at, choice in choices {
    if choice is some(indexes) {
      reading = whole.readings[at].first_where(one => (one.take_index, one.word_index) == indexes)
        else return :invalid(:not_a_reading(at), none)
      path.push(reading)
    } else {
      path.push(none)
    }
  }

  proof agreement.paths_agree(whole, path, choices)
  if score.find_flaw(whole.readings, path) is some(flaw) {
    :invalid(flaw, path)
  } else {
    :valid(path)
  }
}

fn clear_places(recording: Take, places: [Int?]) -> List<Int?> {
  require places.size == recording.words.size
  claim are_clear_places(recording, places, result)

  var offered = List<Int?>()
  for index, word in recording.words {
    offered.push(
      if recording.overlaps_rejected(word.start_ms, word.end_ms) { none } else { places[index] }
    )
  }

  offered
}

pub fn of(whole: Chapter) -> OldEdit {
  claim Studio.latest_take_wins.calls.size <= 1
  claim before Studio.latest_take_wins(word_count, offered) {
    word_count == whole.script.size and is_fair_offer(whole, offered)
  }

  claim if succeeds {
    any Studio.latest_take_wins returned choices { is_verdict_on(whole, choices, result) }
  }

  var usable = List<List<Int?>?>()
  for index, recording in whole.takes {
    places = whole.places[index]
    usable.push(if recording.is_rejected { none } else { clear_places(recording, places) })
  }

  judge(whole, Studio.latest_take_wins(whole.script.size, usable))
}
