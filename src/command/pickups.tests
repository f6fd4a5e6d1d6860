// Where the command puts pickups, rereads and repeated lines.
import server/scenarios
import /src/main { report, run_on }
import /src/samples { spoken }

test "each pickup in a take supplies just its own sentence" with scenarios {
  page = "Mara walked to the old pier. She waited there all night. Nobody came. She went back "
    + "home alone."
  listing = [
    spoken(
      "main",
      "Mara talked to the old pier +600 He waited there all night +600 Nobody came +600 "
        + "She went back hone alone",
    ),
    spoken("p", "Mara walked to the old pier +600 She went back home alone", day: 2),
  ]

  expect run_on(page, listing) == report("""
    Edit list
    Words  Take      From        To  Text
    1-6    p     0:00.300  0:02.200  Mara walked to the old pier.
    7-13   main  0:02.200  0:04.900  She waited there all night. Nobody came.
    14-18  p     0:02.200  0:03.880  She went back home alone.

    Scores (lower is better)
                    Old  New
    Score           280  280
    Splices           2    2
    Changes of day    2    2
    Misread words     1    1
    Missing words     0    0

    To rerecord
    Words 7-11 (line 1): She waited there all night.
      misread: "She" (take main has "He" at 0:02.500)

    """)
}

test "a reread keeps its first word, though the next sentence begins with it too" with scenarios {
  page = "She walked to the old pier. She waited there all night."
  listing = [
    spoken("a", "He walked to the old pier +600 She walked to the old pier"),
    spoken("b", "She waited there all night"),
  ]

  expect run_on(page, listing) == report("""
    Edit list
    Words  Take      From        To  Text
    1-6    a     0:02.200  0:04.100  She walked to the old pier.
    7-11   b     0:00.300  0:01.980  She waited there all night.

    Scores (lower is better)
                    Old  New
    Score            10   10
    Splices           1    1
    Changes of day    0    0
    Misread words     0    0
    Missing words     0    0

    To rerecord
    Nothing.

    """)
}

const song_page = "Row the boat home before the dark comes down. Mara sang it again, more softly. "
  + "Row the boat home before the dark comes down. Then she slept."

test "a second try goes to the repeat that near_word names" with scenarios {
  listing = [
    spoken(
      "main",
      "Row the boat home before the dog comes down +600 Mara sang it again more softly "
        + "+600 Row the boat home before the dark comes down +600 Then she slept",
    ),
    spoken(
      "p",
      "Row the boat home before the dog +300 sorry +600 Row the boat home before the "
        + "dark comes down",
      day: 2,
      near_word: 1,
    ),
  ]

  expect run_on(song_page, listing) == report("""
    Edit list
    Words  Take      From        To  Text
    1-9    p     0:02.920  0:05.480  Row the boat home before the dark comes down.
    10-27  main  0:02.860  0:08.560  Mara sang it again, … down. Then she slept.

    Scores (lower is better)
                    Old  New
    Score            40   40
    Splices           1    1
    Changes of day    1    1
    Misread words     0    0
    Missing words     0    0

    To rerecord
    Nothing.

    """)
}

test "a line that's said twice supplies only one repeat" with scenarios {
  listing = [
    spoken(
      "main",
      "Row the boat home before the dark comes down +600 Mara sang it again more softly "
        + "+600 Row the boat home before the dog comes down +600 Then she slept",
    ),
    spoken(
      "p",
      "Row the boat home before the dark comes down +600 Row the boat home before the "
        + "dark comes down",
      day: 2,
      near_word: 1,
    ),
  ]

  expect run_on(song_page, listing) == report("""
    Edit list
    Words  Take      From        To  Text
    1-27   main  0:00.300  0:08.560  Row the boat home … down. Then she slept.

    Scores (lower is better)
                    Old  New
    Score           240  200
    Splices           1    0
    Changes of day    1    0
    Misread words     1    1
    Missing words     0    0

    To rerecord
    Words 16-24 (line 1): Row the boat home before the dark comes down.
      misread: "dark" (take main has "dog" at 0:06.380)

    """)
}

test "a pickup goes to the first repeat, or to the last if near_word is past the end"
    with scenarios {
  listing = [
    spoken(
      "main",
      "Row the boat home before the dog comes down +600 Mara sang it again more softly +600 "
        + "Row the boat home before the dog comes down +600 Then she slept",
    ),
    spoken("p", "Row the boat home before the dark comes down"),
    spoken("q", "Row the boat home before the dark comes down", near_word: 99),
  ]

  expect run_on(song_page, listing) == report("""
    Edit list
    Words  Take      From        To  Text
    1-9    p     0:00.300  0:02.860  Row the boat home before the dark comes down.
    10-15  main  0:02.860  0:04.760  Mara sang it again, more softly.
    16-24  q     0:00.300  0:02.860  Row the boat home before the dark comes down.
    25-27  main  0:07.320  0:08.560  Then she slept.

    Scores (lower is better)
                    Old  New
    Score            30   30
    Splices           3    3
    Changes of day    0    0
    Misread words     0    0
    Missing words     0    0

    To rerecord
    Nothing.

    """)
}

test "both tries at a repeated line go where the words after them belong" with scenarios {
  listing = [
    spoken(
      "p",
      "Row the boat home before the dog comes down +600 sorry +600 Row the boat home before "
        + "the dark comes down +600 Then she slept",
    ),
  ]

  expect run_on(song_page, listing) == report("""
    Edit list
    Words  Take            From        To  Text
    1-15   (rerecord)         -         -  Row the boat home … it again, more softly.
    16-27  p           0:03.660  0:07.460  Row the boat home … down. Then she slept.

    Scores (lower is better)
                      Old    New
    Score           15000  15000
    Splices             0      0
    Changes of day      0      0
    Misread words       0      0
    Missing words      15     15

    To rerecord
    Words 1-15 (line 1): Row the boat home before the dark comes down. Mara sang it again, more softly.
      missing: "Row the boat home … it again, more softly."

    """)
}
