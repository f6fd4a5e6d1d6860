import ./samples { chapter_of, spoken }
import ./studio { Studio }
import ./takes { ListedTake }

fn report_on(page: Str, listing: [ListedTake]) -> Text {
  text(Assembly.new(chapter_of(page, listing)))
}

test "a report has the edit list, both scores, the passages to rerecord and the stray takes" {
  page = "The cat sat down. The dog ran off.\nIt was late. We slept well.\nThe end."
  report = report_on(page, [
    spoken(
      "first",
      "the cat sat down +400 the dog run off +400 it was light +400 we",
      pace: :tight,
    ),
    spoken("stray", "testing testing", pace: :tight),
    spoken("bad", "the end", rejected: true, pace: :tight),
    spoken("pickup", "down +400 the dog ran off", day: 2, pace: :tight),
  ])

  expect report == """
    Edit list
    Words  Take            From        To  Text
    1-4    first       0:00.200  0:01.400  The cat sat down.
    5-8    pickup      0:00.800  0:02.000  The dog ran off.
    9-12   first       0:02.600  0:04.200  It was late. We
    13-16  (rerecord)         -         -  slept well. The end.

    Scores (lower is better)
                     Old   New
    Score           4330  4280
    Splices            2     2
    Changes of day     2     2
    Misread words      1     1
    Missing words      4     4

    To rerecord
    Words 9-16 (line 2): It was late. We slept well. The end.
      misread: "late." (take first has "light" at 0:03.200)
      missing: "slept well. The end."

    Takes that match nothing in the script
    stray

    """
}

test "an invalid old edit is scored, with the reason that it's invalid" {
  listing = [
    spoken("a", "one two three four", pace: :tight),
    spoken("b", "two three -50 um", pace: :tight),
  ]
  expect report_on("One two three four.", listing) == """
    Edit list
    Words  Take      From        To  Text
    1-4    a     0:00.200  0:01.400  One two three four.

    Scores (lower is better)
                    Old  New
    Score           170    0
    Splices           2    0
    Changes of day    0    0
    Misread words     0    0
    Missing words     0    0
    The old edit isn't valid: the cut before word 4 falls inside a word.

    To rerecord
    Nothing.

    """
}

test "an old edit that names a word that doesn't exist has no score" {
  Studio.latest_take_wins.answer_next([(7, 0)])
  report = report_on("Go.", [spoken("a", "go")])
  expect report.contains("\nScore             -    0\n")
  expect report.contains("isn't valid: word 1 is from a rejected take, or isn't a reading of that")
}

test "times are in minutes, seconds and milliseconds" {
  expect [0, 59_999, 3_661_005].map(ms => clock(ms)) == ["0:00.000", "0:59.999", "61:01.005"]
}

test "a long clip shows its first and last words" {
  expect excerpt(script.parse("a b c d e f g h i j")) == "a b c d … g h i j"
}

test "control characters in a name or the script aren't printed" {
  report = report_on("Go\u{1b}[2J on.", [spoken("a\u{1b}\nb", "on"), spoken("c\u{1b}\nd", "um")])
  expect not report.has(0x1b) and not report.contains("\nb") and not report.contains("\nd")
}

test "commas and stops that a take lists with times count as pause" {
  report = report_on("Yes, sir, I did see it there. The tide was out.", [
    spoken("a", "yes , sir , I did see it there . +600 the time was out ."),
    spoken("b", "the tide was out ."),
  ])

  expect report == """
    Edit list
    Words  Take      From        To  Text
    1-7    a     0:00.300  0:02.970  Yes, sir, I did see it there.
    8-11   b     0:00.300  0:01.870  The tide was out.

    Scores (lower is better)
                    Old  New
    Score            10   10
    Splices           1    1
    Changes of day    0    0
    Misread words     0    0
    Missing words     0    0

    To rerecord
    Nothing.

    """
}

test "the word for a dash or a slash is listed where it's cut out" {
  page =
    "The ferry ran Monday–Friday in the summer. The wind blew ninety miles/hour all that night."
  report = report_on(page, [
    spoken(
      "a",
      "the ferry ran Monday to Friday in the summer "
        + "+600 the wind blew ninety miles per hour all that night",
    ),
  ])

  expect report == """
    Edit list
    Words  Take      From        To  Text
    1-4    a     0:00.300  0:01.470  The ferry ran Monday–
    5-13   a     0:01.690  0:04.250  Friday in the summer. The wind blew ninety miles/
    14-17  a     0:04.470  0:05.640  hour all that night.

    Scores (lower is better)
                    Old  New
    Score           208  208
    Splices           2    2
    Changes of day    0    0
    Misread words     0    0
    Missing words     0    0

    To rerecord
    Nothing.

    To check by ear
    Before word 5: cut out "to" (take a at 0:01.480)
    Before word 14: cut out "per" (take a at 0:04.260)

    """
}

test "speech is listed on both sides of a splice, unless that's between sentences" {
  page = "The tide was out. When the rain had stopped, Mara walked to the old pier."
  report = report_on(page, [
    spoken(
      "a",
      "page one +600 the tide was out +600 um +600 when the rain had stopped +400 oh no sorry",
    ),
    spoken("b", "pickup take two +600 Mara walked to the old pier"),
    spoken("c", "testing testing"),
  ])

  expect report == """
    Edit list
    Words  Take      From        To  Text
    1-4    a     0:01.320  0:02.780  The tide was out.
    5-9    a     0:03.580  0:05.160  When the rain had stopped,
    10-15  b     0:01.540  0:03.440  Mara walked to the old pier.

    Scores (lower is better)
                    Old  New
    Score            20   20
    Splices           2    2
    Changes of day    0    0
    Misread words     0    0
    Missing words     0    0

    To rerecord
    Nothing.

    To check by ear
    Before word 10: cut out "oh no sorry" (take a at 0:05.360)
    Before word 10: cut out "pickup take two" (take b at 0:00.600)

    Takes that match nothing in the script
    c

    """
}

test "marks that are cut out are only listed along with speech" {
  page = "Nobody had seen the boat since the storm on Sunday night."
  report = report_on(page, [
    spoken("a", "nobody had seen the [click] boat since the storm [breath] **** on Sunday night"),
  ])

  expect report == """
    Edit list
    Words  Take      From        To  Text
    1-4    a     0:00.300  0:01.470  Nobody had seen the
    5-8    a     0:01.690  0:02.570  boat since the storm
    9-11   a     0:03.010  0:03.960  on Sunday night.

    Scores (lower is better)
                    Old  New
    Score           208  208
    Splices           2    2
    Changes of day    0    0
    Misread words     0    0
    Missing words     0    0

    To rerecord
    Nothing.

    To check by ear
    Before word 9: cut out "[breath] ****" (take a at 0:02.580)

    """
}

test "a long aside shows its first and last words" {
  page = "Mara walked down to the old pier and sat on the wall."
  report = report_on(page, [
    spoken(
      "a",
      "Mara walked down to the old pier +600 sorry could somebody please shut that door out there "
        + "thank you +600 and sat on the wall",
    ),
  ])

  expect report == """
    Edit list
    Words  Take      From        To  Text
    1-7    a     0:00.300  0:02.420  Mara walked down to the old pier
    8-12   a     0:05.420  0:07.100  and sat on the wall.

    Scores (lower is better)
                    Old  New
    Score            10   10
    Splices           1    1
    Changes of day    0    0
    Misread words     0    0
    Missing words     0    0

    To rerecord
    Nothing.

    To check by ear
    Before word 8: cut out "sorry could somebody please … out there thank you" (take a at 0:02.720)

    """
}

test "speech that's cut out is quoted by its parts, and can't forge a line" {
  var listed = spoken("a", "one two three four uh-oh um five six")
  listed.words[5].text = "\u{1b}[2J\nb"
  report = report_on("One two three four five six.", [listed])
  expect report.contains("\nBefore word 5: cut out \"uh- oh ")
  expect not report.has(0x1b) and not report.contains("\nb")
}

test "a silence of over three seconds in a clip is listed, even between sentences" {
  page = "Mara walked to the old pier. Nobody had seen the boat. She waited."
  report = report_on(page, [
    spoken(
      "a",
      "+5000 Mara walked to +60000 the old pier +3000 nobody had seen the boat "
        + "+3001 she waited",
    ),
  ])

  expect report == """
    Edit list
    Words  Take      From        To  Text
    1-13   a     0:04.000  1:14.081  Mara walked to the … the boat. She waited.

    Scores (lower is better)
                    Old  New
    Score             0    0
    Splices           0    0
    Changes of day    0    0
    Misread words     0    0
    Missing words     0    0

    To rerecord
    Nothing.

    To check by ear
    Before word 4: silence of 1:00.000 (take a at 0:05.640)
    Before word 12: silence of 0:03.001 (take a at 1:10.360)

    """
}

test "a sentence is listed whole, though it has titles" {
  page = "Mrs. Hale met Ms. Grey and Dr. Ash on St. Anne's pier that night. She waited."
  report = report_on(page, [
    spoken("a", "Mrs Hale met Ms Grey and Dr Ash on St Anne's beer that night +600 she waited"),
  ])

  expect report == """
    Edit list
    Words  Take      From        To  Text
    1-16   a     0:00.300  0:04.980  Mrs. Hale met Ms. … that night. She waited.

    Scores (lower is better)
                    Old  New
    Score           200  200
    Splices           0    0
    Changes of day    0    0
    Misread words     1    1
    Missing words     0    0

    To rerecord
    Words 1-14 (line 1): Mrs. Hale met Ms. Grey and Dr. Ash on St. Anne's pier that night.
      misread: "pier" (take a has "beer" at 0:03.020)

    """
}
