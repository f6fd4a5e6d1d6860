import ./samples { rejecting, spoken }

test "a cut falls in the middle of a pause, or where two words touch" {
  recording = Take.new(spoken("a", "one +400 two three", pace: :tight))
  expect cut_before(recording, 0) == Cut { at_ms: 200, pause_ms: 400 }
  expect cut_after(recording, 0) == Cut { at_ms: 800, pause_ms: 400 }
  expect cut_before(recording, 1) == Cut { at_ms: 800, pause_ms: 400 }
  expect cut_after(recording, 1) == Cut { at_ms: 1200, pause_ms: 0 }
  expect cut_after(recording, 2) == Cut { at_ms: 1600, pause_ms: 400 }
}

test "only a second of a long pause is kept" {
  recording = Take.new(spoken("a", "one +2400 two", pace: :tight))
  expect cut_after(recording, 0) == Cut { at_ms: 1600, pause_ms: 2400 }
  expect cut_before(recording, 1) == Cut { at_ms: 2000, pause_ms: 2400 }
}

test "there's no cut between words that overlap, or inside a compound" {
  recording = Take.new(spoken("a", each("one -50 two", "one-two"), pace: :tight))
  expect cut_after(recording, 0) is none and cut_before(recording, 1) is none
}

test "a cut beside a word that takes no time needs a pause of 300 ms" {
  pause_ms = each(0, 299, 300)
  recording = Take.new(takes.ListedTake {
    ..spoken("a", ""),
    length_ms: 800,
    words: [
      takes.Entry { text: "one", start_ms: 0, end_ms: 50 },
      takes.Entry { text: "two", start_ms: 50 + pause_ms, end_ms: 50 + pause_ms },
      takes.Entry { text: "three", start_ms: 50 + 2 * pause_ms, end_ms: 800 },
    ],
  })

  expect (cut_before(recording, 1) is none) == (pause_ms < 300)
  expect (cut_after(recording, 1) is none) == (pause_ms < 300)
}

test "a pause stops at the nearest rejected stretch" {
  var times: List<(Milliseconds, Milliseconds)> = [
    (750, 900),
    (0, 100),
    (700, 800),
    (850, 1000),
    (1900, 2000),
  ]
  if each(true, false) { times.reverse() }
  recording = rejecting(spoken("a", "one +800 two", pace: :tight), times)
  expect cut_before(recording, 0) == Cut { at_ms: 250, pause_ms: 300 }
  expect cut_after(recording, 0) == Cut { at_ms: 650, pause_ms: 100 }
  expect cut_before(recording, 1) == Cut { at_ms: 1200, pause_ms: 400 }
  expect cut_after(recording, 1) == Cut { at_ms: 1750, pause_ms: 300 }
}

test "a rejected stretch leaves no pause if it touches the word, and all of it if it's beyond" {
  recording =
    rejecting(spoken("a", "one +400 two +400 three", pace: :tight), [(450, 550), (1200, 1700)])
  expect cut_before(recording, 1) == Cut { at_ms: 800, pause_ms: 400 }
  expect cut_after(recording, 1) == Cut { at_ms: 1200, pause_ms: 0 }
}

test "a word that takes no time needs 300 ms clear of a rejected stretch" {
  pause_ms = each(0, 299, 300)
  recording = rejecting(spoken("a", "+800 ^one +800", pace: :tight), [
    (0, 800 - pause_ms),
    (800 + pause_ms, 1600),
  ])
  expect (cut_before(recording, 0) is none) == (pause_ms < 300)
  expect (cut_after(recording, 0) is none) == (pause_ms < 300)
}

test "rejecting a cough that takes no time doesn't cost its neighbors their cuts" {
  recording = rejecting(spoken("a", "one +400 ^[cough] +400 two", pace: :tight), [(700, 1300)])
  expect cut_after(recording, 0) == Cut { at_ms: 650, pause_ms: 100 }
  expect cut_before(recording, 2) == Cut { at_ms: 1350, pause_ms: 100 }
}
