import ./samples { chapter_of, spoken }

fn sample(retake: Str) -> Chapter {
  chapter_of("One two three four five six.", [
    spoken("a", "one two three four five"),
    spoken("b", retake),
    spoken("c", "one two three four five six", rejected: true),
  ])
}

test "the old rule uses the newest take that isn't rejected, even in mid-breath or misread" {
  :valid(path) = of(sample("two three fur five")) else panic("it should be valid")
  expect path.map(pick => pick?.take_index) == [0, 1, 1, 1, 1, none]
  expect score.total(path) == 60 + 200 + 1000  // The splice, "fur" and "six".
}

test "an old edit that cuts inside a word is invalid" {
  expect of(sample("um ~ three four five")) is :invalid(:cut_in_word(2), some(_))
}

test "an old edit is invalid if it uses a rejected take, another word or one that doesn't exist" {
  whole = sample("")
  Studio.latest_take_wins.answer_next([
    (0, 0),
    each((2, 1), (0, 0), (-1, 1), (0, 99)),
    none,
    none,
    none,
    none,
  ])
  expect of(whole) == :invalid(:not_a_reading(1), none)
}

test "an old edit of the wrong length is invalid" {
  whole = sample("")
  Studio.latest_take_wins.answer_next(List.filled<(Int, Int)?>(each(0, 5, 7), none))
  expect of(whole) == :invalid(:wrong_length, none)
}
