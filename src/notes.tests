import ./samples { spoken }
import ./takes { ListedTake }

fn noted(text: Str, listing: [ListedTake]) -> List<Take> {
  apply(
    text,
    script.parse("We saw Dr. Grey.\n\nHe was well-known."),
    listing.map(listed => Take.new(listed)),
  )
}

// Shows each word of the first take, with its times.
fn words_after(text: Str, listed: ListedTake) -> Text {
  noted(text, [listed])[0].words.map(word => "{word.text} {word.start_ms}-{word.end_ms}").join(", ")
}

fn refusal(line: Int, problem: Problem) -> Refusal { Refusal { line, problem } }

fn refusal_of(text: Str, listed: ListedTake) -> Refusal? {
  _ = noted(text, [listed]) catch Refusal(e) { return e }
  none
}

test "notes that say nothing change nothing" {
  listed = spoken("a", "one well-known , ^two [cough]")
  expect noted(each("", "\u{feff}# Tuesday\r\n\r\n"), [listed])[0].words == Take.new(listed).words
}

test "a fix replaces all that starts at its time, and only in its own take" {
  listing = [
    spoken("a", "one ^two well-known three", pace: :tight),
    spoken("a b", "one two", pace: :tight),
  ]
  all = noted("fix a 0:00.600 = too", listing)
  expect all[0].words == Take.new(spoken("a", "one too three", pace: :tight)).words
  expect all[1].words == Take.new(listing[1]).words
}

test "a fix's stretch takes what starts at its start, and not what starts at its end" {
  listed = spoken("a", "one two three four", pace: :tight)
  expect words_after("fix a {each("0:00.600-0:01.000", "0:00.401-0:00.801")} = x", listed)
    == "one 400-600, x 600-1000, four 1000-1200"
}

test "fixes may be neighbors, in either order" {
  lines = ["fix a 0:00.400 = [cough]", "fix a 0:00.600-0:01.000 = x y"]
  first = each(0, 1)
  expect words_after(
    "{lines[first]}\n{lines[1 - first]}",
    spoken("a", "one two three", pace: :tight),
  ) == "[cough] 400-600, x 600-1000, y 600-1000"
}

test "a fix doesn't see punctuation that's ignored" {
  listed = spoken("a", ", one ^... two , +400 ^... +400 ****", pace: :tight)
  expect words_after("fix a 0:00.000-0:02.000 = x\nfix a 0:02.000 = y", listed)
    == "x 600-1000, y 2000-2200"
  expect refusal_of("fix a {each("0:00.400", "0:01.600")} = x", listed) == refusal(1, :no_entry)
}

test "a fix has to find a word, in a take that exists" {
  listed = spoken("a", "one two", pace: :tight)
  place = each("0:00.399", "0:00.401", "0:00.401-0:00.600", "0:00.800", "9:00.000")
  expect refusal_of("# Tuesday\n\nfix a {place} = x", listed) == refusal(3, :no_entry)
  expect refusal_of("fix {each("A", "b", " a")} 0:00.400 = x", listed) == refusal(1, :unknown_take)
}

test "a fix's stretch may end with its take, and no later" {
  listed = spoken("a", "one two", pace: :tight)
  expect refusal_of("fix a 0:00.000-0:01.200 = x", listed) is none
  expect refusal_of("fix a 0:00.000-0:01.201 = x", listed) == refusal(1, :late_stretch)
}

test "a fix may span a pause of 3,000 ms, and no more, even with a comma in it" {
  line = "fix a 0:03.000-0:09.000 = x"
  expect refusal_of(line, spoken("a", "+5000 one +3000 two +5000 three")) is none
  said = each("+5000 one +3001 two", "+5000 one +1500 , +1500 two")
  expect refusal_of(line, spoken("a", said)) == refusal(1, :long_pause)
}

test "a fix that shares a word with an earlier one is refused" {
  second =
    each("0:00.600", "0:00.800", "0:00.000-0:00.601", "0:00.800-0:01.200", "0:00.000-0:01.400")
  text = "fix a 0:00.600-0:01.000 = x\nfix a {second} = x\nnonsense"
  expect refusal_of(text, spoken("a", "one two three four", pace: :tight))
    == refusal(2, :fixed_twice)
}

test "notes on a rejected take are checked, and don't bring it back" {
  listed = spoken("a", "one two", rejected: true, pace: :tight)
  expect noted("fix a 0:00.400 = x", [listed])[0].is_rejected
  expect refusal_of("fix a 0:00.401 = x", listed) == refusal(1, :no_entry)
}

fn said_after(text: Str, said: Str) -> Text {
  noted(text, [spoken("a", said)])[0].words.map(word => word.text).join(" ")
}

test "an always replaces each run that has its words, in every take" {
  all = noted("always Eighty-four = 84", [
    spoken("a", "eighty four +400 EIGHTY-FOUR!", pace: :tight),
    spoken("b", "eighty , ^... four", rejected: true, pace: :tight),
  ])

  expect all.map(one => one.words.map(word => "{word.text} {word.start_ms}-{word.end_ms}"))
    == [["84 400-800", "84 1200-1400"], ["84 400-1000"]]
}

test "a run is made of whole entries" {
  text = "always eighty = 80\nalways four = 4\nalways one eighty = 180"
  expect said_after(text, "one-eighty four") == "180 4"
  expect said_after(text, "one eighty-four") == "one eighty- four"
  expect said_after(text, "four-one eighty") == "four- one 80"
}

test "runs are taken from the start, and the longest that begins at a word wins" {
  lines = ["always a = 1", "always a b = 2", "always b c d = 3", "always a b c d e = 4"]
  text = if each(true, false) { lines.join("\n") } else { lines.reversed().join("\n") }
  expect said_after(text, "a a b c d b c d a b c d e a b-c") == "1 2 c d 3 4 1 b- c"
  expect said_after("always a a = x", "a a a") == "x a"
}

test "a run has no mark, no other sound and no pause of over 3,000 ms" {
  expect said_after("always a b = x", "a [b] a [cough] b a **** b") == "a [b] a [cough] b a **** b"
  expect said_after("always a b = x\nalways a = y", "a +3000 b a +3001 b") == "x y b"
}

test "every fix goes first, and what one note replaced is left alone by the others" {
  expect said_after("always a b = x\nalways b = y\nfix a 0:00.820 = b", "a b a b") == "a b x"
  expect said_after("always a = b\nalways b = a\nalways b b = x", "a b a a") == "b a b b"
}

test "an always with the words of an earlier one is refused, even if it finds nothing" {
  text = "always eighty four = 84\nalways eighty = 80\nalways Eighty-four! = 84"
  expect refusal_of(text, spoken("a", "")) == refusal(3, :phrase_twice)
}

test "an always is refused if the script has its words in a row" {
  left = each("we", "dr grey", "Grey he", "well known", "we saw dr grey he was well-known")
  expect refusal_of("always {left} = x", spoken("a", "")) == refusal(1, :in_script)
  text = "always we dr = x\nalways known as = x\nalways we saw dr grey he was well known too = x"
  expect refusal_of(text, spoken("a", "")) is none
}

test "a reject rules out a stretch of its own take, and changes no word" {
  listing = [spoken("a", "one two", pace: :tight), spoken("b", "one two", pace: :tight)]
  all = noted("reject b 0:00.500-0:01.200\nreject b 0:00.000-0:00.600", listing)
  expect all[0].rejected_stretches == [] and all[1].words == all[0].words
  expect all[1].rejected_stretches.map(stretch => (stretch.start_ms, stretch.end_ms))
    == [(500, 1200), (0, 600)]
}

test "a reject has to be within a take that exists, even a rejected one" {
  listed = spoken("a", "one two", rejected: each(false, true), pace: :tight)
  expect refusal_of("reject a 0:00.000-0:01.201", listed) == refusal(1, :late_stretch)
  expect refusal_of("reject b 0:00.000-0:01.200", listed) == refusal(1, :unknown_take)
}
