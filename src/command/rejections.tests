// What the command prints for a `reject` note.
import server/scenarios
import /src/main { report, run_on }
import /src/samples { spoken, tide_page, tide_said }

test "both edits go to another take for a word that's rejected" with scenarios {
  listing = [spoken("a", tide_said), spoken("b", tide_said)]
  notes_text = """
    reject a 0:00.700-0:00.900
    reject a 0:04.000-0:05.000
    reject b 0:02.300-0:02.700
    """

  expect run_on(tide_page, listing, notes_text) == report("""
    Edit list
    Words  Take      From        To  Text
    1-4    b     0:00.300  0:01.760  The tide was out.
    5-10   a     0:01.760  0:03.660  Mara walked to the old pier.
    11-15  b     0:03.660  0:05.340  Nobody had seen the boat.

    Scores (lower is better)
                    Old  New
    Score           208   20
    Splices           2    2
    Changes of day    0    0
    Misread words     0    0
    Missing words     0    0

    To rerecord
    Nothing.

    """)
}

test "a rejected pause is cut out, and the clips keep half of what's left" with scenarios {
  listing = [spoken("a", tide_said.replace("to the", "to +60000 the"))]
  notes_text = """
    reject a 0:01.560-0:01.700
    reject a 0:01.650-0:01.820
    reject a 0:03.100-1:02.300
    reject a 0:00.000-0:00.200
    """

  expect run_on(tide_page, listing, notes_text) == report("""
    Edit list
    Words  Take      From        To  Text
    1-4    a     0:00.400  0:01.510  The tide was out.
    5-7    a     0:01.940  0:02.900  Mara walked to
    8-15   a     1:02.500  1:05.320  the old pier. Nobody had seen the boat.

    Scores (lower is better)
                    Old  New
    Score            64   64
    Splices           2    2
    Changes of day    0    0
    Misread words     0    0
    Missing words     0    0

    To rerecord
    Nothing.

    """)
}

test "a rejected word may be missing, and a fix brings back no rejected take" with scenarios {
  listing = [spoken("a", tide_said), spoken("b", "Mara walked to the old beer", rejected: true)]
  notes_text = """
    reject a 0:02.920-0:02.950
    fix b 0:01.700 = pier
    """

  expect run_on(tide_page, listing, notes_text) == report("""
    Edit list
    Words  Take            From        To  Text
    1-8    a           0:00.300  0:02.920  The tide was out. Mara walked to the
    9      (rerecord)         -         -  old
    10-15  a           0:03.150  0:05.340  pier. Nobody had seen the boat.

    Scores (lower is better)
                     Old   New
    Score           1097  1097
    Splices            0     0
    Changes of day     0     0
    Misread words      0     0
    Missing words      1     1

    To rerecord
    Words 5-10 (line 1): Mara walked to the old pier.
      missing: "old"

    """)
}

test "a reject takes the whole of a word that an always made" with scenarios {
  page = "She was born in 1984 in a house by the sea. The tide was out."
  listing = [
    spoken("a", "she was born in nineteen eighty four in a house by the sea +600 the tide was out"),
  ]
  notes_text = """
    reject a 0:01.750-0:01.800
    always nineteen eighty four = 1984
    """

  expect run_on(page, listing, notes_text) == report("""
    Edit list
    Words  Take            From        To  Text
    1-4    a           0:00.300  0:01.470  She was born in
    5      (rerecord)         -         -  1984
    6-15   a           0:02.130  0:05.200  in a house by … The tide was out.

    Scores (lower is better)
                     Old   New
    Score           1094  1094
    Splices            0     0
    Changes of day     0     0
    Misread words      0     0
    Missing words      1     1

    To rerecord
    Words 1-11 (line 1): She was born in 1984 in a house by the sea.
      missing: "1984"

    """)
}

test "rejected speech is still listed by ear, but not a rejected silence" with scenarios {
  listing = [spoken("a", "one two three four +600 um +600 five +9000 six")]
  notes_text = "reject a 0:01.760-0:02.560\nreject a 0:04.000-0:05.000"
  expect run_on("One two three four five six.", listing, notes_text) == report("""
    Edit list
    Words  Take      From        To  Text
    1-4    a     0:00.300  0:01.610  One two three four
    5      a     0:02.710  0:03.530  five
    6      a     0:11.060  0:12.560  six.

    Scores (lower is better)
                    Old  New
    Score            20   20
    Splices           2    2
    Changes of day    0    0
    Misread words     0    0
    Missing words     0    0

    To rerecord
    Nothing.

    To check by ear
    Before word 5: cut out "um" (take a at 0:02.060)

    """)
}
