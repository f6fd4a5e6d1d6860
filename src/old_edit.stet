// The edit that the old module would have made. Nothing is assumed of it, so it's checked.
import ./chapter { Chapter }
import ./score { Flaw, Pick }
import ./studio { Studio }

pub type OldEdit =
  | valid(List<Pick>)
  | invalid(Flaw, List<Pick>?)  // It has no path to score if its choices aren't usable readings.

pub fn OldEdit.path(self) -> List<Pick>? {
  match self {
    :valid(path) => path
    :invalid(_, path) => path
  }
}

pub fn of(whole: Chapter) -> OldEdit {
  claim if succeeds and result is :valid(path) { score.is_valid(whole.readings, path) }

  var usable = List<List<Int?>?>()
  for index, recording in whole.takes {
    usable.push(if recording.is_rejected { none } else { whole.places[index] })
  }

  choices = Studio.latest_take_wins(whole.script.size, usable)
  if choices.size != whole.script.size { return :invalid(:wrong_length, none) }

  var path = List<Pick>()
  for at, choice in choices {
    if choice is some(indexes) {
      reading = whole.readings[at].first_where(one => (one.take_index, one.word_index) == indexes)
        else return :invalid(:not_a_reading(at), none)
      path.push(reading)
    } else {
      path.push(none)
    }
  }

  if score.find_flaw(whole.readings, path) is some(flaw) {
    :invalid(flaw, path)
  } else {
    :valid(path)
  }
}
