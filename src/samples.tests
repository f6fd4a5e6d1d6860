// Short ways to write takes and chapters in tests.
import time { Date }
import ./chapter { Chapter }
import ./script
import ./takes { Entry, ListedTake, Milliseconds, Stretch, Take }

pub const tide_page = "The tide was out. Mara walked to the old pier. Nobody had seen the boat."

pub const tide_said =
  "the tide was out +600 Mara walked to the old pier +600 nobody had seen the boat"

// The pause between two words, and the silence at each end of a take, where a sample doesn't say.
pub table Pace | gap_ms: Int | edge_ms: Int {
  natural      | 20          | 600
  tight        | 0           | 400
}

// Each word lasts 200 ms, or takes no time if it begins with ^. An underscore is a space within an
// entry. A number with a sign sets the pause there, so +600 is a silence and -50 is an overlap.
pub fn spoken(
  name: Str,
  said: Str,
  day: Int = 1,
  rejected: Bool = false,
  near_word: Size? = none,
  pace: Pace = :natural,
) -> ListedTake {
  var words = List<Entry>(), now = 0, pause_ms: Int? = none
  for text in said.words() {
    if text[0] is '+' | '-' and text.to_int() is some(ms) {
      pause_ms = ms
      continue
    }

    usual_ms = if words.is_empty() { pace.edge_ms } else { pace.gap_ms }
    start_ms = now + (pause_ms.take() else usual_ms)
    now = if text.starts_with("^") { start_ms } else { start_ms + 200 }
    words.push(Entry { text: text.trim_prefix("^").replace("_", " "), start_ms, end_ms: now })
  }

  date = Date.of(2027, 1, day) else panic("a day in January")
  length_ms = now + (pause_ms else pace.edge_ms)
  ListedTake { name, day: date, rejected, length_ms, near_word, words }
}

pub fn rejecting(listed: ListedTake, times: [(Milliseconds, Milliseconds)]) -> Take {
  Take.new(listed)
    .with_rejected_stretches(times.map(((start_ms, end_ms)) => Stretch { start_ms, end_ms }))
}

// The takes go from the oldest to the newest. This runs the real Python.
pub fn chapter_of(text: Str, listing: [ListedTake]) -> Chapter {
  Chapter.matched(script.parse(text), listing.map(listed => Take.new(listed)))
}
