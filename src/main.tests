// These tests run the real main on a simulated machine.
import json
import system { FakeDisk, FakeEnv, FakeLog, FakeStdout }
import server/scenarios { CommandResult, run_command, start_command, write_file }
import ./samples { spoken }
import ./studio { Studio }
import ./takes { ListedTake }

fn with_tool(scene: fn()) {
  scenarios.run(
    main,
    autostart: false,
    files: [("script", "The cat sat. The dog ran.\n"), ("takes", "[]")],
    scene,
  )
}

fn refusal(message: Str) -> CommandResult {
  CommandResult { exit_code: 2, stderr: "best-takes: {message}\n" }
}

test "with no takes, the whole script is listed for rerecording" with scenarios {
  with_tool(() => {
    result = run_command("script takes")
    expect result.exit_code == 0 and result.stderr == ""
    expect result.stdout.contains("To rerecord\nWords 1-6 (line 1): The cat sat. The dog ran.\n")
  })
}

test "output that can't be written is reported" with scenarios {
  with_tool(() => {
    process = start_command("script takes")
    process.close_output()
    expect process.wait_for_exit(1m) == 3
  })
}

test "a script that's missing or has no words is refused" with scenarios {
  with_tool(() => {
    expect run_command("x takes") == refusal("x: no such file or folder")
    write_file("script", "* * *\n")
    expect run_command("script takes") == refusal("script: the script has no words")
  })
}

test "takes that are missing or malformed are refused" with scenarios {
  with_tool(() => {
    expect run_command("script x") == refusal("x: no such file or folder")
    write_file("takes", `[{"name": "a", "day": "2027-02-30", "length_ms": 0, "words": []}]`)
    expect run_command("script takes")
      == refusal(`takes: "[0].day": must be a date, such as 2026-01-02`)
  })
}

fn disk_with_one_take() -> FakeDisk {
  var disk = FakeDisk.new()
  disk.files["script"] = copy "Go.".bytes
  disk.files["takes"] =
    copy `[{"name": "a", "day": "2027-01-04", "length_ms": 0, "words": []}]`.bytes
  disk
}

test "a wrong answer from Python stops the run, and no edit is printed"
    with Env = FakeEnv.new(),
      Fs, Disk = disk_with_one_take(),
      Log = FakeLog.new(),
      Stdout, Console = FakeStdout.new() {
  Env.arguments = ["script", "takes"]
  Studio.match_take.answer_next([0])
  expect main() == 1 and Stdout.out == ""
  expect Log.lines.any(line => line.contains("the old module failed: its match doesn't fit"))
}

test "notes that are missing or aren't UTF-8 are refused" with scenarios {
  with_tool(() => {
    expect run_command("script takes --notes x") == refusal("x: no such file or folder")
    write_file("notes", [u8('#'), 0xff])
    result = run_command("script takes --notes notes")
    expect result.exit_code == 2 and result.stdout == "" and result.stderr.contains("UTF-8")
  })
}

fn report(printed: Str) -> CommandResult { CommandResult { stdout: printed } }

// An option is only passed if it's given here.
fn run_on(
  page: Str,
  listing: [ListedTake],
  notes_text: Str? = none,
  lead_in_ms: Int? = none,
) -> CommandResult {
  var result = CommandResult {}
  with_tool(() => {
    var command = "script takes"
    write_file("script", page)
    write_file("takes", json.encode(copy listing))
    if lead_in_ms is some(ms) { command.add(" --lead-in {ms}") }
    if notes_text is some(text) {
      write_file("notes", text)
      command.add(" --notes notes")
    }

    result = run_command(command)
  })

  result
}

const tide_page = "The tide was out. Mara walked to the old pier. Nobody had seen the boat."
const tide_said = "the tide was out +600 Mara walked to the old pier +600 nobody had seen the boat"

test "an empty file of notes is the same as none" with scenarios {
  listing = [spoken("a", tide_said.replace("old", "cold"))]
  plain = run_on(tide_page, listing)
  expect plain.exit_code == 0 and run_on(tide_page, listing, "") == plain
}

test "a fix can clear a word, join several, or show up a misreading" with scenarios {
  page = "The ferry ran Monday–Friday in the summer. It left the old harbour at dawn. "
    + "She never saw it go out."
  listing = [
    spoken(
      "mon 1",
      "the ferry ran Monday to Friday in the summer +600 it left the old harbor at dawn "
        + "+600 she never saw it go out",
    ),
  ]
  notes_text = """
    # Heard on Tuesday
    fix mon 1 0:04.040 = harbour

    fix mon 1 0:01.260-0:01.920 = Monday–Friday
    fix mon 1 0:05.500 = ever
    """

  expect run_on(page, listing, notes_text) == report("""
    Edit list
    Words  Take       From        To  Text
    1-21   mon 1  0:00.300  0:06.880  The ferry ran Monday– … saw it go out.

    Scores (lower is better)
                    Old  New
    Score           200  200
    Splices           0    0
    Changes of day    0    0
    Misread words     1    1
    Missing words     0    0

    To rerecord
    Words 16-21 (line 1): She never saw it go out.
      misread: "never" (take mon 1 has "ever" at 0:05.500)

    """)
}

test "a note that's refused is named by its line, and there's no report" with scenarios {
  listing = [spoken("a", tide_said.replace("tide", "time"))]
  notes_text = "reject a 0:00.000-0:00.200\nfix a 0:00.821 = tide\n"
  expect run_on(tide_page, listing, notes_text)
    == refusal("notes: line 2: no word of the take starts there")
}

test "an always clears a number or a name in every take, after the fixes" with scenarios {
  page = "Chapter 19\n\nIn 1984 Siobhan paid $5 to Dr. Grey. Then Siobhan went home to Shevaun."
  listing = [
    spoken(
      "a",
      "chapter nineteen +600 in nineteen , Eighty-four shivawn paid five dollars to doctor gray",
    ),
    spoken("b", "then shivawn went home to shivawn", day: 2),
  ]
  notes_text = """
    always nineteen = 19
    always nineteen eighty four = 1984
    always Shivawn = Siobhan
    always five dollars = $5
    always doctor gray = Dr. Grey
    always mister = Mr.
    fix b 0:01.700 = Shevaun
    """

  expect run_on(page, listing, notes_text) == report("""
    Edit list
    Words  Take      From        To  Text
    1-10   a     0:00.300  0:04.320  Chapter 19 In 1984 … $5 to Dr. Grey.
    11-16  b     0:00.300  0:02.200  Then Siobhan went home to Shevaun.

    Scores (lower is better)
                    Old  New
    Score            40   40
    Splices           1    1
    Changes of day    1    1
    Misread words     0    0
    Missing words     0    0

    To rerecord
    Nothing.

    """)
}

test "an always that would spoil a right reading is refused" with scenarios {
  page = "Dr. Grey was the only doctor on the island."
  listing = [spoken("a", "doctor Grey was the only doctor on the island")]
  notes_text = """
    # The book's names
    always mister = Mr.
    always doctor = Dr.
    """

  expect run_on(page, listing, notes_text) == refusal(
    "notes: line 3: the script itself has those words, so this would spoil right readings"
  )
}

test "both edits go to another take for a word that's rejected" with scenarios {
  listing = [spoken("a", tide_said), spoken("b", tide_said)]
  notes_text = """
    reject a 0:00.700-0:00.900
    reject a 0:04.000-0:05.000
    reject b 0:02.300-0:02.700
    """

  expect run_on(tide_page, listing, notes_text) == report("""
    Edit list
    Words  Take      From        To  Text
    1-4    b     0:00.300  0:01.760  The tide was out.
    5-10   a     0:01.760  0:03.660  Mara walked to the old pier.
    11-15  b     0:03.660  0:05.340  Nobody had seen the boat.

    Scores (lower is better)
                    Old  New
    Score           208   20
    Splices           2    2
    Changes of day    0    0
    Misread words     0    0
    Missing words     0    0

    To rerecord
    Nothing.

    """)
}

test "a rejected pause is cut out, and the clips keep half of what's left" with scenarios {
  listing = [spoken("a", tide_said.replace("to the", "to +60000 the"))]
  notes_text = """
    reject a 0:01.560-0:01.700
    reject a 0:01.650-0:01.820
    reject a 0:03.100-1:02.300
    reject a 0:00.000-0:00.200
    """

  expect run_on(tide_page, listing, notes_text) == report("""
    Edit list
    Words  Take      From        To  Text
    1-4    a     0:00.400  0:01.510  The tide was out.
    5-7    a     0:01.940  0:02.900  Mara walked to
    8-15   a     1:02.500  1:05.320  the old pier. Nobody had seen the boat.

    Scores (lower is better)
                    Old  New
    Score            64   64
    Splices           2    2
    Changes of day    0    0
    Misread words     0    0
    Missing words     0    0

    To rerecord
    Nothing.

    """)
}

test "a rejected word may be missing, and a fix brings back no rejected take" with scenarios {
  listing = [spoken("a", tide_said), spoken("b", "Mara walked to the old beer", rejected: true)]
  notes_text = """
    reject a 0:02.920-0:02.950
    fix b 0:01.700 = pier
    """

  expect run_on(tide_page, listing, notes_text) == report("""
    Edit list
    Words  Take            From        To  Text
    1-8    a           0:00.300  0:02.920  The tide was out. Mara walked to the
    9      (rerecord)         -         -  old
    10-15  a           0:03.150  0:05.340  pier. Nobody had seen the boat.

    Scores (lower is better)
                     Old   New
    Score           1097  1097
    Splices            0     0
    Changes of day     0     0
    Misread words      0     0
    Missing words      1     1

    To rerecord
    Words 5-10 (line 1): Mara walked to the old pier.
      missing: "old"

    """)
}

test "a reject takes the whole of a word that an always made" with scenarios {
  page = "She was born in 1984 in a house by the sea. The tide was out."
  listing = [
    spoken("a", "she was born in nineteen eighty four in a house by the sea +600 the tide was out"),
  ]
  notes_text = """
    reject a 0:01.750-0:01.800
    always nineteen eighty four = 1984
    """

  expect run_on(page, listing, notes_text) == report("""
    Edit list
    Words  Take            From        To  Text
    1-4    a           0:00.300  0:01.470  She was born in
    5      (rerecord)         -         -  1984
    6-15   a           0:02.130  0:05.200  in a house by … The tide was out.

    Scores (lower is better)
                     Old   New
    Score           1094  1094
    Splices            0     0
    Changes of day     0     0
    Misread words      0     0
    Missing words      1     1

    To rerecord
    Words 1-11 (line 1): She was born in 1984 in a house by the sea.
      missing: "1984"

    """)
}

test "rejected speech is still listed by ear, but not a rejected silence" with scenarios {
  listing = [spoken("a", "one two three four +600 um +600 five +9000 six")]
  notes_text = "reject a 0:01.760-0:02.560\nreject a 0:04.000-0:05.000"
  expect run_on("One two three four five six.", listing, notes_text) == report("""
    Edit list
    Words  Take      From        To  Text
    1-4    a     0:00.300  0:01.610  One two three four
    5      a     0:02.710  0:03.530  five
    6      a     0:11.060  0:12.560  six.

    Scores (lower is better)
                    Old  New
    Score            20   20
    Splices           2    2
    Changes of day    0    0
    Misread words     0    0
    Missing words     0    0

    To rerecord
    Nothing.

    To check by ear
    Before word 5: cut out "um" (take a at 0:02.060)

    """)
}

fn tide_with_pickup() -> List<ListedTake> {
  [
    spoken("mon-1", tide_said.replace("old", "cold")),
    spoken("mon-2", "Mara walked to the old pier"),
  ]
}

test "a lead-in moves the start of every clip, and nothing else" with scenarios {
  expect run_on(tide_page, tide_with_pickup(), lead_in_ms: 400) == report("""
    Edit list
    Words  Take       From        To  Text
    1-4    mon-1  0:00.200  0:01.760  The tide was out.
    5-10   mon-2  0:00.200  0:02.200  Mara walked to the old pier.
    11-15  mon-1  0:03.560  0:05.340  Nobody had seen the boat.

    Scores (lower is better)
                    Old  New
    Score            20   20
    Splices           2    2
    Changes of day    0    0
    Misread words     0    0
    Missing words     0    0

    To rerecord
    Nothing.

    """)
}

test "a lead-in of 0 is the same as none" with scenarios {
  expect run_on(tide_page, tide_with_pickup(), lead_in_ms: each(some(0), none)) == report("""
    Edit list
    Words  Take       From        To  Text
    1-4    mon-1  0:00.300  0:01.760  The tide was out.
    5-10   mon-2  0:00.300  0:02.200  Mara walked to the old pier.
    11-15  mon-1  0:03.660  0:05.340  Nobody had seen the boat.

    Scores (lower is better)
                    Old  New
    Score            20   20
    Splices           2    2
    Changes of day    0    0
    Misread words     0    0
    Missing words     0    0

    To rerecord
    Nothing.

    """)
}

test "the longest lead-in keeps two seconds, or all that the take has" with scenarios {
  listing = [
    spoken("a", "+150 the tide was out"),
    spoken("b", "pickup two +5000 Mara walked to the old pier"),
    spoken("c", "+1400 nobody had seen the boat", day: 2),
  ]

  expect run_on(tide_page, listing, lead_in_ms: 2000) == report("""
    Edit list
    Words  Take      From        To  Text
    1-4    a     0:00.000  0:01.310  The tide was out.
    5-10   b     0:04.020  0:07.620  Mara walked to the old pier.
    11-15  c     0:00.000  0:02.780  Nobody had seen the boat.

    Scores (lower is better)
                    Old  New
    Score            75   75
    Splices           2    2
    Changes of day    1    1
    Misread words     0    0
    Missing words     0    0

    To rerecord
    Nothing.

    """)
}

test "a clip that starts earlier than its lead-in stays" with scenarios {
  listing = [
    spoken("a", "+1600 the tide was out"),
    spoken("b", "+5000 Mara walked to the old pier"),
    spoken("c", "+999 nobody had seen the boat"),
  ]

  expect run_on(tide_page, listing, lead_in_ms: 500) == report("""
    Edit list
    Words  Take      From        To  Text
    1-4    a     0:00.800  0:02.760  The tide was out.
    5-10   b     0:04.000  0:06.600  Mara walked to the old pier.
    11-15  c     0:00.499  0:02.379  Nobody had seen the boat.

    Scores (lower is better)
                    Old  New
    Score            20   20
    Splices           2    2
    Changes of day    0    0
    Misread words     0    0
    Missing words     0    0

    To rerecord
    Nothing.

    """)
}

test "a lead-in is measured from the first word as corrected" with scenarios {
  page = "The tide was out. Mara walked to the old pier. 1984 was the last year of the ferry."
  listing = [
    spoken("a", "the tide was out"),
    spoken("b", "+700 nineteen eighty four was the last year of the ferry"),
  ]
  notes_text = "always nineteen eighty four = 1984\n"

  expect run_on(page, listing, notes_text, lead_in_ms: 450) == report("""
    Edit list
    Words  Take            From        To  Text
    1-4    a           0:00.150  0:01.760  The tide was out.
    5-10   (rerecord)         -         -  Mara walked to the old pier.
    11-18  b           0:00.250  0:03.180  1984 was the last year of the ferry.

    Scores (lower is better)
                     Old   New
    Score           6000  6000
    Splices            0     0
    Changes of day     0     0
    Misread words      0     0
    Missing words      6     6

    To rerecord
    Words 5-10 (line 1): Mara walked to the old pier.
      missing: "Mara walked to the old pier."

    """)
}

test "a lead-in changes no score, and nothing that's to be checked by ear" with scenarios {
  said = tide_said.replace("to the", "to +200 uh +280 the").replace("+600 nobody", "+3500 nobody")
  expect run_on(tide_page, [spoken("a", said)], lead_in_ms: 250) == report("""
    Edit list
    Words  Take      From        To  Text
    1-7    a     0:00.300  0:02.800  The tide was out. Mara walked to
    8-15   a     0:03.130  0:08.900  the old pier. Nobody had seen the boat.

    Scores (lower is better)
                    Old  New
    Score            31   31
    Splices           1    1
    Changes of day    0    0
    Misread words     0    0
    Missing words     0    0

    To rerecord
    Nothing.

    To check by ear
    Before word 8: cut out "uh" (take a at 0:02.900)
    Before word 11: silence of 0:03.500 (take a at 0:04.020)

    """)
}

test "a lead-in takes in no word that's cut out, and no rejected stretch" with scenarios {
  listing = [spoken("a", "one two +600 um +600 three four +1600 five six")]
  notes_text = "reject a 0:00.000-0:00.100\nreject a 0:03.000-0:03.600"
  expect run_on("One two. Three four. Five six.", listing, notes_text, lead_in_ms: 2000)
    == report("""
      Edit list
      Words  Take      From        To  Text
      1-2    a     0:00.100  0:01.320  One two.
      3-4    a     0:01.820  0:02.920  Three four.
      5-6    a     0:03.600  0:05.160  Five six.

      Scores (lower is better)
                      Old  New
      Score            44   44
      Splices           2    2
      Changes of day    0    0
      Misread words     0    0
      Missing words     0    0

      To rerecord
      Nothing.

      """)
}

test "a lead-in that isn't a whole number from 0 to 2000 is refused" with scenarios {
  value = each("2001", "0.4", "-1", "400ms", "1e3", "soon", "99999999999999999999", "")
  with_tool(() => {
    result = run_command("script takes --lead-in {value}")
    expect result.exit_code == 2 and result.stdout == "" and result.stderr.contains("lead-in")
  })
}

test "the help describes the lead-in" with scenarios {
  with_tool(() => {
    expect run_command("--help").stdout.contains("--lead-in MS  start each clip")
  })
}

test "right words between marks are used, and the marks are cut out" with scenarios {
  page = "The tide was out. No. Mara bought ripe apples, pears, plums, figs. She waited."
  listing = [
    spoken(
      "a",
      "The tide was out +300 [breath] +300 No +300 [breath] +300 Mara bought ripe "
        + "apples +300 [breath] +300 pears +300 [breath] +300 plums +300 [breath] +240 figs",
    ),
    spoken("b", "[breath] [click] +400 She waited +600 [breath]"),
  ]

  expect run_on(page, listing) == report("""
    Edit list
    Words  Take      From        To  Text
    1-4    a     0:00.300  0:01.610  The tide was out.
    5      a     0:02.110  0:02.610  No.
    6-9    a     0:03.110  0:04.270  Mara bought ripe apples,
    10     a     0:04.770  0:05.270  pears,
    11     a     0:05.770  0:06.270  plums,
    12     a     0:06.740  0:07.360  figs.
    13-14  b     0:01.220  0:02.140  She waited.

    Scores (lower is better)
                    Old  New
    Score            70   70
    Splices           6    6
    Changes of day    0    0
    Misread words     0    0
    Missing words     0    0

    To rerecord
    Nothing.

    """)
}

test "a mark is only a misreading where a word wasn't said" with scenarios {
  page = "The tide was far out. Mara walked to the old pier and looked down. No, no, no! She ran."
  listing = [
    spoken(
      "a",
      "The tide [cough] far out +600 Mara walked to the old pier and looked down +300 "
        + "[breath] +300 No no no +600 She ran",
    ),
  ]

  expect run_on(page, listing) == report("""
    Edit list
    Words  Take      From        To  Text
    1-14   a     0:00.300  0:04.390  The tide was far … pier and looked down.
    15-19  a     0:04.890  0:07.000  No, no, no! She ran.

    Scores (lower is better)
                    Old  New
    Score           210  210
    Splices           1    1
    Changes of day    0    0
    Misread words     1    1
    Missing words     0    0

    To rerecord
    Words 1-5 (line 1): The tide was far out.
      misread: "was" (take a has "[cough]" at 0:01.040)

    """)
}

test "each pickup in a take supplies just its own sentence" with scenarios {
  page = "Mara walked to the old pier. She waited there all night. Nobody came. She went back "
    + "home alone."
  listing = [
    spoken(
      "main",
      "Mara talked to the old pier +600 He waited there all night +600 Nobody came +600 "
        + "She went back hone alone",
    ),
    spoken("p", "Mara walked to the old pier +600 She went back home alone", day: 2),
  ]

  expect run_on(page, listing) == report("""
    Edit list
    Words  Take      From        To  Text
    1-6    p     0:00.300  0:02.200  Mara walked to the old pier.
    7-13   main  0:02.200  0:04.900  She waited there all night. Nobody came.
    14-18  p     0:02.200  0:03.880  She went back home alone.

    Scores (lower is better)
                    Old  New
    Score           280  280
    Splices           2    2
    Changes of day    2    2
    Misread words     1    1
    Missing words     0    0

    To rerecord
    Words 7-11 (line 1): She waited there all night.
      misread: "She" (take main has "He" at 0:02.500)

    """)
}

test "a reread keeps its first word, though the next sentence begins with it too" with scenarios {
  page = "She walked to the old pier. She waited there all night."
  listing = [
    spoken("a", "He walked to the old pier +600 She walked to the old pier"),
    spoken("b", "She waited there all night"),
  ]

  expect run_on(page, listing) == report("""
    Edit list
    Words  Take      From        To  Text
    1-6    a     0:02.200  0:04.100  She walked to the old pier.
    7-11   b     0:00.300  0:01.980  She waited there all night.

    Scores (lower is better)
                    Old  New
    Score            10   10
    Splices           1    1
    Changes of day    0    0
    Misread words     0    0
    Missing words     0    0

    To rerecord
    Nothing.

    """)
}

test "a second try goes to the repeat that near_word names" with scenarios {
  page = "Row the boat home before the dark comes down. Mara sang it again, more softly. Row the "
    + "boat home before the dark comes down. Then she slept."
  listing = [
    spoken(
      "main",
      "Row the boat home before the dog comes down +600 Mara sang it again more softly "
        + "+600 Row the boat home before the dark comes down +600 Then she slept",
    ),
    spoken(
      "p",
      "Row the boat home before the dog +300 sorry +600 Row the boat home before the "
        + "dark comes down",
      day: 2,
      near_word: 1,
    ),
  ]

  expect run_on(page, listing) == report("""
    Edit list
    Words  Take      From        To  Text
    1-9    p     0:02.920  0:05.480  Row the boat home before the dark comes down.
    10-27  main  0:02.860  0:08.560  Mara sang it again, … down. Then she slept.

    Scores (lower is better)
                    Old  New
    Score            40   40
    Splices           1    1
    Changes of day    1    1
    Misread words     0    0
    Missing words     0    0

    To rerecord
    Nothing.

    """)
}

test "a line that's said twice supplies only one repeat" with scenarios {
  page = "Row the boat home before the dark comes down. Mara sang it again, more softly. Row the "
    + "boat home before the dark comes down. Then she slept."
  listing = [
    spoken(
      "main",
      "Row the boat home before the dark comes down +600 Mara sang it again more softly "
        + "+600 Row the boat home before the dog comes down +600 Then she slept",
    ),
    spoken(
      "p",
      "Row the boat home before the dark comes down +600 Row the boat home before the "
        + "dark comes down",
      day: 2,
      near_word: 1,
    ),
  ]

  expect run_on(page, listing) == report("""
    Edit list
    Words  Take      From        To  Text
    1-27   main  0:00.300  0:08.560  Row the boat home … down. Then she slept.

    Scores (lower is better)
                    Old  New
    Score           240  200
    Splices           1    0
    Changes of day    1    0
    Misread words     1    1
    Missing words     0    0

    To rerecord
    Words 16-24 (line 1): Row the boat home before the dark comes down.
      misread: "dark" (take main has "dog" at 0:06.380)

    """)
}

test "an option that's given twice is refused, by its name" with scenarios {
  (name, options) = each(
    ("--notes", "--notes monday --notes tuesday"),
    ("--notes", "--notes=monday --lead-in 400 --notes monday"),
    ("--lead-in", "--lead-in 400 --lead-in 800"),
    ("--lead-in", "--lead-in 0 --notes monday --lead-in=0"),
  )

  with_tool(() => {
    write_file("takes", json.encode([spoken("a", "the cat sat")]))
    write_file("monday", "reject a 0:00.000-0:01.000\n")
    write_file("tuesday", "# Nothing more\n")
    result = run_command("script takes {options}")
    expect result.exit_code == 2 and result.stdout == ""
    expect result.stderr.contains("{name} was given twice")
  })
}

test "silent punctuation is no word, and makes no word wrong" with scenarios {
  page = "<I will find you—> said the voice. The tide was out — Mara ran. « Wait, » she called."
  listing = [
    spoken(
      "a",
      "I will find you said the voice +600 The tide was out_— Mara ran +600 weight she called",
    ),
  ]

  expect run_on(page, listing, "fix a 0:04.620 = « Wait\n") == report("""
    Edit list
    Words  Take      From        To  Text
    1-16   a     0:00.300  0:05.560  <I will find you—> … ran. « Wait, » she called.

    Scores (lower is better)
                    Old  New
    Score             0    0
    Splices           0    0
    Changes of day    0    0
    Misread words     0    0
    Missing words     0    0

    To rerecord
    Nothing.

    """)
}
