// What the command prints for the notes `fix` and `always`.
import server/scenarios
import /src/main { refusal, report, run_on }
import /src/samples { spoken }

test "a fix can clear a word, join several, or show up a misreading" with scenarios {
  page = "The ferry ran Monday–Friday in the summer. It left the old harbour at dawn. "
    + "She never saw it go out."
  listing = [
    spoken(
      "mon 1",
      "the ferry ran Monday to Friday in the summer +600 it left the old harbor at dawn "
        + "+600 she never saw it go out",
    ),
  ]
  notes_text = """
    # Heard on Tuesday
    fix mon 1 0:04.040 = harbour

    fix mon 1 0:01.260-0:01.920 = Monday–Friday
    fix mon 1 0:05.500 = ever
    """

  expect run_on(page, listing, notes_text) == report("""
    Edit list
    Words  Take       From        To  Text
    1-21   mon 1  0:00.300  0:06.880  The ferry ran Monday– … saw it go out.

    Scores (lower is better)
                    Old  New
    Score           200  200
    Splices           0    0
    Changes of day    0    0
    Misread words     1    1
    Missing words     0    0

    To rerecord
    Words 16-21 (line 1): She never saw it go out.
      misread: "never" (take mon 1 has "ever" at 0:05.500)

    """)
}

test "an always clears a number or a name in every take, after the fixes" with scenarios {
  page = "Chapter 19\n\nIn 1984 Siobhan paid $5 to Dr. Grey. Then Siobhan went home to Shevaun."
  listing = [
    spoken(
      "a",
      "chapter nineteen +600 in nineteen , Eighty-four shivawn paid five dollars to doctor gray",
    ),
    spoken("b", "then shivawn went home to shivawn", day: 2),
  ]
  notes_text = """
    always nineteen = 19
    always nineteen eighty four = 1984
    always Shivawn = Siobhan
    always five dollars = $5
    always doctor gray = Dr. Grey
    always mister = Mr.
    fix b 0:01.700 = Shevaun
    """

  expect run_on(page, listing, notes_text) == report("""
    Edit list
    Words  Take      From        To  Text
    1-10   a     0:00.300  0:04.320  Chapter 19 In 1984 … $5 to Dr. Grey.
    11-16  b     0:00.300  0:02.200  Then Siobhan went home to Shevaun.

    Scores (lower is better)
                    Old  New
    Score            40   40
    Splices           1    1
    Changes of day    1    1
    Misread words     0    0
    Missing words     0    0

    To rerecord
    Nothing.

    """)
}

test "an always that would spoil a right reading is refused" with scenarios {
  page = "Dr. Grey was the only doctor on the island."
  listing = [spoken("a", "doctor Grey was the only doctor on the island")]
  notes_text = """
    # The book's names
    always mister = Mr.
    always doctor = Dr.
    """

  expect run_on(page, listing, notes_text) == refusal(
    "notes: line 3: the script itself has those words, so this would spoil right readings"
  )
}
