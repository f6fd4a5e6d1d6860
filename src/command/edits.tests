// Which takes the command chooses, and where it can cut them.
import server/scenarios
import /src/main { report, run_on }
import /src/samples { spoken }

test "an old edit that cuts inside a word is scored, and called invalid" with scenarios {
  page = "The tide was out. Mara walked to the old pier."
  listing = [
    spoken("a", "The tide was out +600 Mara walked to the old pier"),
    spoken("b", "Mara walked to the old -50 sorry"),
  ]

  expect run_on(page, listing) == report("""
    Edit list
    Words  Take      From        To  Text
    1-10   a     0:00.300  0:03.660  The tide was out. … to the old pier.

    Scores (lower is better)
                    Old  New
    Score           117    0
    Splices           2    0
    Changes of day    0    0
    Misread words     0    0
    Missing words     0    0
    The old edit isn't valid: the cut before word 10 falls inside a word.

    To rerecord
    Nothing.

    """)
}

test "a pickup from the same day beats a newer one, and a tie goes to the later take"
    with scenarios {
  page = "The tide was out. Mara walked to the old pier."
  listing = [
    spoken("next-day", "Mara walked to the old pier", day: 2),
    spoken("a", "The tide was out +600 Mara walked to the cold pier"),
    spoken("b", "Mara walked to the old pier"),
    spoken("c", "Mara walked to the old pier"),
    spoken("d", "The tide was out +600 Mara walked to the old pier", rejected: true),
  ]

  expect run_on(page, listing) == report("""
    Edit list
    Words  Take      From        To  Text
    1-4    a     0:00.300  0:01.760  The tide was out.
    5-10   c     0:00.300  0:02.200  Mara walked to the old pier.

    Scores (lower is better)
                    Old  New
    Score            40   10
    Splices           1    1
    Changes of day    1    0
    Misread words     0    0
    Missing words     0    0

    To rerecord
    Nothing.

    """)
}

test "a word is lost if it's 299 ms from one that takes no time, and kept at 300" with scenarios {
  page = "The tide was far out. Mara walked to the old pier."
  listing = [spoken("a", "The tide was far out +299 ^um +300 Mara walked to the old pier")]

  expect run_on(page, listing) == report("""
    Edit list
    Words  Take            From        To  Text
    1-4    a           0:00.300  0:01.470  The tide was far
    5      (rerecord)         -         -  out.
    6-11   a           0:02.129  0:03.879  Mara walked to the old pier.

    Scores (lower is better)
                    Old   New
    Score            60  1047
    Splices           1     0
    Changes of day    0     0
    Misread words     0     0
    Missing words     0     1
    The old edit isn't valid: the cut before word 6 falls inside a word.

    To rerecord
    Words 1-5 (line 1): The tide was far out.
      missing: "out."

    """)
}
