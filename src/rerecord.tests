import ./samples { chapter_of, spoken }
import ./search

fn to_reread(said: Str) -> List<Text> {
  whole = chapter_of("One two three. Four five six. Seven eight nine.", [spoken("a", said)])
  passages_for(whole.script, search.best_path(whole.readings))
    .map(passage => script.quote(whole.script[passage.start..passage.end]))
}

test "a clean reading leaves nothing to reread" {
  expect to_reread("one two three four five six seven eight nine") == []
}

test "a skipped or misread word brings back its whole sentence" {
  expect to_reread("one two three four {each("", "fife")} six seven eight nine")
    == ["Four five six."]
}

test "sentences make one passage only if they're neighbors" {
  expect to_reread("one two three four five") == ["Four five six. Seven eight nine."]
  expect to_reread("three four five six seven") == ["One two three.", "Seven eight nine."]
}

test "a mark doesn't pass for the word that it names" {
  mark = each("[five]", "<five>", "(five)", "[four-five-six]")
  expect to_reread("one two three four {mark} six seven eight nine") == ["Four five six."]
}

test "a number that's misread is listed" {
  whole = chapter_of("It ran for 3.5 miles. We sat.", [spoken("a", "it ran for 35 miles we sat")])
  expect passages_for(whole.script, search.best_path(whole.readings))
    == [Passage { start: 0, end: 5 }]
}

fn is_sent_back(written: Str, said: Str) -> Bool {
  whole = chapter_of("We all know that {written} was the case.", [
    spoken("a", "we all know that {said} was the case"),
  ])

  not passages_for(whole.script, search.best_path(whole.readings)).is_empty()
}

test "the words for a sign aren't cut out unnoticed" {
  expect is_sent_back("x ≠ y", "x is not y")
  expect is_sent_back("x < 5", "x less than 5")
  expect is_sent_back("20℃", "20 degrees Celsius")
  expect is_sent_back("© 2027", "copyright 2027")
}

test "the \"to\" of a range isn't cut out unnoticed" {
  expect is_sent_back("1914–1918", "1914 to 1918")
  expect is_sent_back("$3-$5", "$3 to $5")
  expect not is_sent_back("1914–1918", "1914-1918")
}

test "a number that has lost its minus is listed" {
  expect is_sent_back(each("\u{2011}5", "_-5_"), "5")
}

test "a sentence that's right isn't listed with the next, however it's closed" {
  page = each(
    "_It was late._ We went home then.",
    "„It was late.“ We went home then.",
    "— It was late.\n— We went home then.",
    "It was late. “…we went home then.”",
  )

  whole = chapter_of(page, [spoken("a", "it was late we want home then")])
  expect passages_for(whole.script, search.best_path(whole.readings))
    == [Passage { start: 3, end: 7 }]
}
