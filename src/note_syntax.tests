test "blank lines and comments aren't notes" {
  expect parse(each("", " \t", "#", "# fix a 0:01.000 = x", "  # heard on Tuesday")) is none
}

test "a fix names a take, which may have spaces, and a time or a stretch" {
  expect parse("fix mon-1 0:04.260 = harbour") == :fix("mon-1", :at(4260), "harbour")
  expect parse("fix mon  0:01.000 0:01.260-1:01.920 = Monday–Friday ")
    == :fix("mon  0:01.000", :within(Stretch { start_ms: 1260, end_ms: 61_920 }), "Monday–Friday")
}

test "the new text is all that follows the first equals sign, and has a word or a mark" {
  text = each("x = y", "=", "[cough]", "[...]", "(?)", "$", "# 1")
  expect parse("fix a 0:00.000 = {text}") == :fix("a", :at(0), text)
  expect parse("fix a 0:00.000 = {each(",", "...", "****", "— —", "#")}") fails :no_new_text
}

test "a line in no known form is refused" {
  line = each(
    "fix",
    "fix a 0:01.000",
    "fix a 0:01.000 =",
    "fix a 0:01.000 = ",
    "fix a 0:01.000=x",
    "fix 0:01.000 = x",
    "always",
    "always a",
    "always = x",
    "reject a 0:01.000",
    "reject 0:01.000-0:02.000",
    "Fix a 0:01.000 = x",
    "mend a 0:01.000 = x",
  )

  expect parse(line) fails :no_form
}

test "a time is written as the report prints it" {
  expect parse_time("0:00.000") == 0 and parse_time("61:59.005") == 3_719_005
  expect parse_time("153722867280912:55.807") == Int.max_value()
  time = each(
    "4.260",
    ":04.260",
    "0:4.260",
    "0:04.26",
    "0:04.2600",
    "0:04,260",
    "0:60.000",
    "00:04.260",
    "+0:04.260",
    "0:+4.260",
    "1:00:04.260",
    "153722867280912:55.808",
    "99999999999999999999:00.000",
    "0:01.000-",
    "-0:01.000",
    "0:01.000–0:02.000",
    "0:01.000-0:02.000-0:03.000",
  )

  expect parse("fix a {time} = x") fails :bad_time
}

test "a stretch has to end after it starts" {
  expect parse("fix a 0:01.000-{each("0:01.000", "0:00.999")} = x") fails :empty_stretch
  expect parse("reject a 0:01.000-{each("0:01.000", "0:00.999")}") fails :empty_stretch
}

test "an always has the keys of its left side, which needs a word and can't have a mark" {
  expect parse("always Nineteen, eighty-four — = 1984 = x")
    == :always(Phrase { keys: ["nineteen", "eighty", "four"], text: "1984 = x" })
  expect parse("always {each("", "...", "— ****")} = x") fails :no_old_words
  left = each("[cough]", "a <unk> b", "a (sighs) b", "(clears throat)", "a [", "a (?)")
  expect parse("always {left} = x") fails :old_mark
  expect parse("always a = ...") fails :no_new_text
}

test "a reject names a take and a stretch, and has no new text" {
  expect parse("reject a = b 0:05.000-0:05.400")
    == :reject("a = b", Stretch { start_ms: 5000, end_ms: 5400 })
  expect parse("reject a 0:05.000-0:05.400 = x") fails :bad_time
}
