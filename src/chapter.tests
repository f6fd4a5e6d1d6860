import ./samples { chapter_of, rejecting, spoken }

test "each script word has its readings, apart from those in rejected takes" {
  found = chapter_of("The cat sat on the mat.", [
    spoken("a", "the cat SAT in the mat"),
    spoken("b", "the cat sat on", rejected: true),
    spoken("c", "um sat on the"),
  ]).readings

  expect found.map(all => all.map(one => one.take_index)) == [[0], [0], [0, 2], [0, 2], [0, 2], [0]]
  expect found[2].map(one => (one.word_index, one.is_misread)) == [(2, false), (1, false)]
  expect found[3].map(one => (one.word_index, one.is_misread)) == [(3, true), (2, false)]
}

test "a take's hint reaches the matcher" {
  hinted = spoken("a", "no", near_word: 3)
  expect chapter_of("No. Why? No.", [hinted]).places == [[2]]
}

// `answer_next` sets the operation's next result, so these tests don't run the Python.
test "places that don't fit the take or the script are refused" {
  wrong: List<List<Int?>> = [[0], [0, 1, none], [0, 2], [-1, 1]]
  Studio.match_take.answer_next(wrong[each(0..4)])
  expect chapter_of("Go on.", [spoken("a", "go on")]) fails BadMatch {}
}

test "a word that's put in the wrong place counts as misread" {
  Studio.match_take.answer_next([1, 0])
  expect chapter_of("Go on.", [spoken("a", "go on")]).readings.all(all => all[0].is_misread)
}

test "a spoken word is matched, and not the mark beside it that has its name" {
  whole = chapter_of("Take a deep breath now.", [spoken("a", "take a deep [breath] breath now")])
  expect whole.places == [[0, 1, 2, none, 3, 4]]
}

test "a mark is misread wherever Python puts it" {
  Studio.match_take.answer_next([0])
  expect chapter_of("Breath.", [spoken("a", "[breath]")]).readings[0][0].is_misread
}

test "words that the script has in brackets are spoken like any others" {
  whole = chapter_of("He [the king] left (alone).", [spoken("a", "he the king left alone")])
  expect whole.readings.all(all => not all[0].is_misread)
}

// The words are at 400-600, 600-800, 1200, and 1600-1800.
fn reading_counts(from_ms: Size, to_ms: Size) -> List<Int> {
  recording =
    rejecting(spoken("a", "one two +400 ^three +400 four", pace: :tight), [(from_ms, to_ms)])
  whole = Chapter.matched(script.parse("One two three four."), [recording])
  expect whole.places == [[0, 1, 2, 3]]
  whole.readings.map(found => found.size)
}

test "a word that overlaps a rejected stretch is still matched, but isn't a reading" {
  expect reading_counts(599, 601) == [0, 0, 1, 1]
  expect reading_counts(700, 701) == [1, 0, 1, 1]
  expect reading_counts(1199, 1201) == [1, 1, 0, 1]
  expect reading_counts(0, 2200) == [0, 0, 0, 0]
}

test "a word that only touches a rejected stretch is a reading" {
  expect reading_counts(600, 1200) == [1, 0, 1, 1]
  expect reading_counts(1200, 1600) == [1, 1, 1, 1]
}
