import ./samples { chapter_of, rejecting, spoken }
import ./script

fn sample(retake: Str) -> Chapter {
  chapter_of("One two three four five six.", [
    spoken("a", "one two three four five", pace: :tight),
    spoken("b", retake, pace: :tight),
    spoken("c", "one two three four five six", rejected: true, pace: :tight),
  ])
}

test "the old rule uses the newest take that isn't rejected, even in mid-breath or misread" {
  :valid(path) = of(sample("two three fur five")) else panic("it should be valid")
  expect path.map(pick => pick?.take_index) == [0, 1, 1, 1, 1, none]
  expect score.total(path) == 60 + 200 + 1000  // The splice, "fur" and "six".
}

test "an old edit that cuts inside a word is invalid" {
  expect of(sample("um -50 three four five")) is :invalid(:cut_in_word(2), some(_))
}

test "an old edit is invalid if it uses a rejected take, another word or one that doesn't exist" {
  whole = sample("")
  Studio.latest_take_wins.answer_next([
    (0, 0),
    each((2, 1), (0, 0), (-1, 1), (0, 99)),
    none,
    none,
    none,
    none,
  ])
  expect of(whole) == :invalid(:not_a_reading(1), none)
}

test "an old edit of the wrong length is invalid" {
  whole = sample("")
  Studio.latest_take_wins.answer_next(List.filled<(Int, Int)?>(each(0, 5, 7), none))
  expect of(whole) == :invalid(:wrong_length, none)
}

fn with_rejected_words() -> Chapter {
  Chapter.matched(script.parse("One two three four."), [
    rejecting(spoken("a", "one two three four", pace: :tight), [(1100, 1200)]),
    rejecting(spoken("b", "one two three four", pace: :tight), [(700, 701), (1000, 1001)]),
  ])
}

test "the old rule goes back to an older take for a rejected word, or leaves it out" {
  :valid(path) = of(with_rejected_words()) else panic("it should be valid")
  expect path.map(pick => pick?.take_index) == [1, 0, 1, none]
}

test "an old edit that uses a rejected word is invalid" {
  whole = with_rejected_words()
  Studio.latest_take_wins.answer_next([(1, 0), (1, 1), (1, 2), none])
  expect of(whole) == :invalid(:not_a_reading(1), none)
}
