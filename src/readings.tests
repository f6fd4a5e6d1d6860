import ./samples { spoken }

test "a cut falls in the middle of a pause, or where two words touch" {
  recording = Take.new(spoken("a", "one | two three"))
  expect cut_before(recording, 0) == Cut { at_ms: 200, pause_ms: 400 }
  expect cut_after(recording, 0) == Cut { at_ms: 800, pause_ms: 400 }
  expect cut_before(recording, 1) == Cut { at_ms: 800, pause_ms: 400 }
  expect cut_after(recording, 1) == Cut { at_ms: 1200, pause_ms: 0 }
  expect cut_after(recording, 2) == Cut { at_ms: 1600, pause_ms: 400 }
}

test "only a second of a long pause is kept" {
  recording = Take.new(spoken("a", "one | | | | | | two"))
  expect cut_after(recording, 0) == Cut { at_ms: 1600, pause_ms: 2400 }
  expect cut_before(recording, 1) == Cut { at_ms: 2000, pause_ms: 2400 }
}

test "there's no cut between words that overlap, or inside a compound" {
  recording = Take.new(spoken("a", each("one ~ two", "one-two")))
  expect cut_after(recording, 0) is none and cut_before(recording, 1) is none
}
