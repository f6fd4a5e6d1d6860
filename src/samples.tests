// Short ways to write takes and chapters in tests.
import time { Date }
import ./chapter { Chapter }
import ./script
import ./takes { Entry, ListedTake, Milliseconds, Stretch, Take }

// Each word lasts 200 ms and touches the next, unless a mark stands between them: | is a pause of
// 400 ms, and ~ is an overlap of 50 ms. A word that begins with ^ takes no time. The take begins
// and ends with 400 ms of silence.
pub fn spoken(name: Str, said: Str, day: Int = 1, rejected: Bool = false) -> ListedTake {
  var words = List<Entry>(), now = 400
  for text in said.words() {
    match text {
      "|" => now += 400
      "~" => now -= 50
      else => {
        end_ms = if text.starts_with("^") { now } else { now + 200 }
        words.push(Entry { text: text.trim_prefix("^"), start_ms: now, end_ms })
        now = end_ms
      }
    }
  }

  date = Date.of(2027, 1, day) else panic("a day in January")
  ListedTake { name, day: date, rejected, length_ms: now + 400, words }
}

// Each word lasts 200 ms and starts 20 ms after the last, unless a pause such as +600 stands
// between them. The take has 600 ms of silence at its end, and at its start unless it begins with a
// pause. An underscore is a space within an entry.
pub fn paced(name: Str, said: Str, day: Int = 1) -> ListedTake {
  var words = List<Entry>(), now = 0, pause_ms = 600
  for text in said.words() {
    if text.strip_prefix("+")?.to_int() is some(ms) {
      pause_ms = ms
      continue
    }

    start_ms = now + pause_ms
    now = start_ms + 200
    words.push(Entry { text: text.replace("_", " "), start_ms, end_ms: now })
    pause_ms = 20
  }

  ListedTake { ..spoken(name, "", day), length_ms: now + 600, words }
}

pub fn rejecting(listed: ListedTake, times: [(Milliseconds, Milliseconds)]) -> Take {
  Take.new(listed)
    .with_rejected_stretches(times.map(((start_ms, end_ms)) => Stretch { start_ms, end_ms }))
}

// The takes go from the oldest to the newest. This runs the real Python.
pub fn chapter_of(text: Str, listing: [ListedTake]) -> Chapter {
  Chapter.matched(script.parse(text), listing.map(listed => Take.new(listed)))
}
