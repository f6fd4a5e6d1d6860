// What the command prints with --lead-in.
import server/scenarios
import /src/main { report, run_on }
import /src/samples { spoken, tide_page, tide_said }
import /src/takes { ListedTake }

fn tide_with_pickup() -> List<ListedTake> {
  [
    spoken("mon-1", tide_said.replace("old", "cold")),
    spoken("mon-2", "Mara walked to the old pier"),
  ]
}

test "a lead-in moves the start of every clip, and nothing else" with scenarios {
  expect run_on(tide_page, tide_with_pickup(), lead_in_ms: 400) == report("""
    Edit list
    Words  Take       From        To  Text
    1-4    mon-1  0:00.200  0:01.760  The tide was out.
    5-10   mon-2  0:00.200  0:02.200  Mara walked to the old pier.
    11-15  mon-1  0:03.560  0:05.340  Nobody had seen the boat.

    Scores (lower is better)
                    Old  New
    Score            20   20
    Splices           2    2
    Changes of day    0    0
    Misread words     0    0
    Missing words     0    0

    To rerecord
    Nothing.

    """)
}

test "a lead-in of 0 is the same as none" with scenarios {
  expect run_on(tide_page, tide_with_pickup(), lead_in_ms: each(some(0), none)) == report("""
    Edit list
    Words  Take       From        To  Text
    1-4    mon-1  0:00.300  0:01.760  The tide was out.
    5-10   mon-2  0:00.300  0:02.200  Mara walked to the old pier.
    11-15  mon-1  0:03.660  0:05.340  Nobody had seen the boat.

    Scores (lower is better)
                    Old  New
    Score            20   20
    Splices           2    2
    Changes of day    0    0
    Misread words     0    0
    Missing words     0    0

    To rerecord
    Nothing.

    """)
}

test "the longest lead-in keeps two seconds, or all that the take has" with scenarios {
  listing = [
    spoken("a", "+150 the tide was out"),
    spoken("b", "pickup two +5000 Mara walked to the old pier"),
    spoken("c", "+1400 nobody had seen the boat", day: 2),
  ]

  expect run_on(tide_page, listing, lead_in_ms: 2000) == report("""
    Edit list
    Words  Take      From        To  Text
    1-4    a     0:00.000  0:01.310  The tide was out.
    5-10   b     0:04.020  0:07.620  Mara walked to the old pier.
    11-15  c     0:00.000  0:02.780  Nobody had seen the boat.

    Scores (lower is better)
                    Old  New
    Score            75   75
    Splices           2    2
    Changes of day    1    1
    Misread words     0    0
    Missing words     0    0

    To rerecord
    Nothing.

    """)
}

test "a clip that starts earlier than its lead-in stays" with scenarios {
  listing = [
    spoken("a", "+1600 the tide was out"),
    spoken("b", "+5000 Mara walked to the old pier"),
    spoken("c", "+999 nobody had seen the boat"),
  ]

  expect run_on(tide_page, listing, lead_in_ms: 500) == report("""
    Edit list
    Words  Take      From        To  Text
    1-4    a     0:00.800  0:02.760  The tide was out.
    5-10   b     0:04.000  0:06.600  Mara walked to the old pier.
    11-15  c     0:00.499  0:02.379  Nobody had seen the boat.

    Scores (lower is better)
                    Old  New
    Score            20   20
    Splices           2    2
    Changes of day    0    0
    Misread words     0    0
    Missing words     0    0

    To rerecord
    Nothing.

    """)
}

test "a lead-in is measured from the first word as corrected" with scenarios {
  page = "The tide was out. Mara walked to the old pier. 1984 was the last year of the ferry."
  listing = [
    spoken("a", "the tide was out"),
    spoken("b", "+700 nineteen eighty four was the last year of the ferry"),
  ]
  notes_text = "always nineteen eighty four = 1984\n"

  expect run_on(page, listing, notes_text, lead_in_ms: 450) == report("""
    Edit list
    Words  Take            From        To  Text
    1-4    a           0:00.150  0:01.760  The tide was out.
    5-10   (rerecord)         -         -  Mara walked to the old pier.
    11-18  b           0:00.250  0:03.180  1984 was the last year of the ferry.

    Scores (lower is better)
                     Old   New
    Score           6000  6000
    Splices            0     0
    Changes of day     0     0
    Misread words      0     0
    Missing words      6     6

    To rerecord
    Words 5-10 (line 1): Mara walked to the old pier.
      missing: "Mara walked to the old pier."

    """)
}

test "a lead-in changes no score, and nothing that's to be checked by ear" with scenarios {
  said = tide_said.replace("to the", "to +200 uh +280 the").replace("+600 nobody", "+3500 nobody")
  expect run_on(tide_page, [spoken("a", said)], lead_in_ms: 250) == report("""
    Edit list
    Words  Take      From        To  Text
    1-7    a     0:00.300  0:02.800  The tide was out. Mara walked to
    8-15   a     0:03.130  0:08.900  the old pier. Nobody had seen the boat.

    Scores (lower is better)
                    Old  New
    Score            31   31
    Splices           1    1
    Changes of day    0    0
    Misread words     0    0
    Missing words     0    0

    To rerecord
    Nothing.

    To check by ear
    Before word 8: cut out "uh" (take a at 0:02.900)
    Before word 11: silence of 0:03.500 (take a at 0:04.020)

    """)
}

test "a lead-in takes in no word that's cut out, and no rejected stretch" with scenarios {
  listing = [spoken("a", "one two +600 um +600 three four +1600 five six")]
  notes_text = "reject a 0:00.000-0:00.100\nreject a 0:03.000-0:03.600"
  expect run_on("One two. Three four. Five six.", listing, notes_text, lead_in_ms: 2000)
    == report("""
      Edit list
      Words  Take      From        To  Text
      1-2    a     0:00.100  0:01.320  One two.
      3-4    a     0:01.820  0:02.920  Three four.
      5-6    a     0:03.600  0:05.160  Five six.

      Scores (lower is better)
                      Old  New
      Score            44   44
      Splices           2    2
      Changes of day    0    0
      Misread words     0    0
      Missing words     0    0

      To rerecord
      Nothing.

      """)
}

test "a lead-in stops at a word, a mark, a word that takes no time and a rejected stretch"
    with scenarios {
  page = "The tide was out. Mara walked to the old pier. Nobody had seen the boat. She waited "
    + "there all night."
  listing = [
    spoken(
      "a",
      "slate The tide was out +600 [breath] +400 Mara walked to the old pier +600 ^um +600 "
        + "Nobody had seen the boat +2000 She waited there all night",
    ),
  ]

  expect run_on(page, listing, "reject a 0:07.400-0:08.000\n", lead_in_ms: 2000) == report("""
    Edit list
    Words  Take      From        To  Text
    1-4    a     0:00.800  0:01.980  The tide was out.
    5-10   a     0:02.480  0:04.480  Mara walked to the old pier.
    11-15  a     0:04.930  0:06.930  Nobody had seen the boat.
    16-20  a     0:08.000  0:09.840  She waited there all night.

    Scores (lower is better)
                    Old  New
    Score            77   77
    Splices           3    3
    Changes of day    0    0
    Misread words     0    0
    Missing words     0    0

    To rerecord
    Nothing.

    """)
}
