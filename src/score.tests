import ./chapter { Chapter }
import ./samples { chapter_of, spoken }

// Each letter names the take that supplies a word, and - leaves the word out.
fn path_through(whole: Chapter, names: Str) -> List<Pick> {
  var path = List<Pick>()
  for at, name in names.char_list() {
    path.push(whole.readings[at].first_where(one => whole.takes[one.take_index].name == "{name}"))
  }

  path
}

fn sample() -> Chapter {
  chapter_of("One two. Three four.", [
    spoken("a", "one two +400 three four", pace: :tight),
    spoken("b", "one two +400 tree four", pace: :tight),
    spoken("c", "one -50 two +400 three four", day: 2, pace: :tight),
  ])
}

fn points(names: Str) -> Int { total(path_through(sample(), names)) }
fn flaw(names: Str) -> Flaw? { find_flaw(sample().readings, path_through(sample(), names)) }

test "one clean take costs nothing" { expect points("aaaa") == 0 }
test "a misreading costs 200" { expect points("bbbb") == 200 }
test "a splice in a pause costs 10" { expect points("bbaa") == 10 }
test "a splice in mid-breath costs 50 more on each side" { expect points("baaa") == 110 }
test "a change of day costs 30 more" { expect points("aacc") == 40 }

test "a missing word costs 1000, and the cuts beside it count" {
  expect points("----") == 4000 and points("aa--") == 2000 and points("a--c") == 2100
}

test "a cut costs less as its pause grows" {
  costs = [0, 150, 299, 300, Int.max_value()].map(pause_ms => cut_cost(Cut { at_ms: 0, pause_ms }))
  expect costs == [50, 25, 1, 0, 0]
}

test "a cut inside a word costs as much as one with no pause" { expect points("caaa") == 140 }

test "words that overlap may be used together, but not cut apart" {
  expect flaw("ccaa") is none
  expect flaw(each("caaa", "accc", "c---", "-ccc")) == :cut_in_word(1)
}

test "a path has to have one reading of each word" {
  expect flaw("aaa") == :wrong_length
  expect find_flaw(sample().readings, path_through(sample(), "aaaa").reversed())
    == :not_a_reading(0)
}
