import ./samples { spoken }

test "a cut falls in the middle of a pause, or where two words touch" {
  recording = Take.new(spoken("a", "one | two three"))
  expect cut_before(recording, 0) == Cut { at_ms: 200, pause_ms: 400 }
  expect cut_after(recording, 0) == Cut { at_ms: 800, pause_ms: 400 }
  expect cut_before(recording, 1) == Cut { at_ms: 800, pause_ms: 400 }
  expect cut_after(recording, 1) == Cut { at_ms: 1200, pause_ms: 0 }
  expect cut_after(recording, 2) == Cut { at_ms: 1600, pause_ms: 400 }
}

test "only a second of a long pause is kept" {
  recording = Take.new(spoken("a", "one | | | | | | two"))
  expect cut_after(recording, 0) == Cut { at_ms: 1600, pause_ms: 2400 }
  expect cut_before(recording, 1) == Cut { at_ms: 2000, pause_ms: 2400 }
}

test "there's no cut between words that overlap, or inside a compound" {
  recording = Take.new(spoken("a", each("one ~ two", "one-two")))
  expect cut_after(recording, 0) is none and cut_before(recording, 1) is none
}

test "a cut beside a word that takes no time needs a pause of 300 ms" {
  pause_ms = each(0, 299, 300)
  recording = Take.new(takes.Entry {
    ..spoken("a", ""),
    words: [
      takes.ListedWord { text: "one", start_ms: 0, end_ms: 50 },
      takes.ListedWord { text: "two", start_ms: 50 + pause_ms, end_ms: 50 + pause_ms },
      takes.ListedWord { text: "three", start_ms: 50 + 2 * pause_ms, end_ms: 800 },
    ],
  })

  expect (cut_before(recording, 1) is none) == (pause_ms < 300)
  expect (cut_after(recording, 1) is none) == (pause_ms < 300)
}
