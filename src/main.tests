// These tests run the real main on a simulated machine.
import json
import system { FakeDisk, FakeEnv, FakeLog, FakeStdout }
import server/scenarios { CommandResult, run_command, start_command, write_file }
import ./samples { paced }
import ./studio { Studio }
import ./takes { Entry }

fn with_tool(scene: fn()) {
  scenarios.run(
    main,
    autostart: false,
    files: [("script", "The cat sat. The dog ran.\n"), ("takes", "[]")],
    scene,
  )
}

fn refusal(message: Str) -> CommandResult {
  CommandResult { exit_code: 2, stderr: "best-takes: {message}\n" }
}

test "with no takes, the whole script is listed for rerecording" with scenarios {
  with_tool(() => {
    result = run_command("script takes")
    expect result.exit_code == 0 and result.stderr == ""
    expect result.stdout.contains("To rerecord\nWords 1-6 (line 1): The cat sat. The dog ran.\n")
  })
}

test "output that can't be written is reported" with scenarios {
  with_tool(() => {
    process = start_command("script takes")
    process.close_output()
    expect process.wait_for_exit(1m) == 3
  })
}

test "a script that's missing or has no words is refused" with scenarios {
  with_tool(() => {
    expect run_command("x takes") == refusal("x: no such file or folder")
    write_file("script", "* * *\n")
    expect run_command("script takes") == refusal("script: the script has no words")
  })
}

test "takes that are missing or malformed are refused" with scenarios {
  with_tool(() => {
    expect run_command("script x") == refusal("x: no such file or folder")
    write_file("takes", `[{"name": "a", "day": "2027-02-30", "length_ms": 0, "words": []}]`)
    expect run_command("script takes")
      == refusal(`takes: "[0].day": must be a date, such as 2026-01-02`)
  })
}

fn disk_with_one_take() -> FakeDisk {
  var disk = FakeDisk.new()
  disk.files["script"] = copy "Go.".bytes
  disk.files["takes"] =
    copy `[{"name": "a", "day": "2027-01-04", "length_ms": 0, "words": []}]`.bytes
  disk
}

test "a wrong answer from Python stops the run, and no edit is printed"
    with Env = FakeEnv.new(),
      Fs, Disk = disk_with_one_take(),
      Log = FakeLog.new(),
      Stdout, Console = FakeStdout.new() {
  Env.arguments = ["script", "takes"]
  Studio.match_take.answer_next([0])
  expect main() == 1 and Stdout.out == ""
  expect Log.lines.any(line => line.contains("the old module failed: its match doesn't fit"))
}

test "notes that are missing or aren't UTF-8 are refused" with scenarios {
  with_tool(() => {
    expect run_command("script takes --notes x") == refusal("x: no such file or folder")
    write_file("notes", [u8('#'), 0xff])
    result = run_command("script takes --notes notes")
    expect result.exit_code == 2 and result.stdout == "" and result.stderr.contains("UTF-8")
  })
}

fn expect_result(page: Str, entries: [Entry], heard: Str, expected: CommandResult) {
  with_tool(() => {
    write_file("script", page)
    write_file("takes", json.encode(copy entries))
    write_file("notes", heard)
    expect run_command("script takes --notes notes") == expected
  })
}

fn expect_report(page: Str, entries: [Entry], heard: Str, printed: Str) {
  expect_result(page, entries, heard, CommandResult { stdout: printed })
}

const tide_page = "The tide was out. Mara walked to the old pier. Nobody had seen the boat."
const tide_said = "the tide was out +600 Mara walked to the old pier +600 nobody had seen the boat"

test "a fix can clear a word, join several, or show up a misreading" with scenarios {
  page = "The ferry ran Monday–Friday in the summer. It left the old harbour at dawn. "
    + "She never saw it go out."
  entries = [
    paced(
      "mon 1",
      "the ferry ran Monday to Friday in the summer +600 it left the old harbor at dawn "
        + "+600 she never saw it go out",
    ),
  ]
  heard = """
    # Heard on Tuesday
    fix mon 1 0:04.040 = harbour

    fix mon 1 0:01.260-0:01.920 = Monday–Friday
    fix mon 1 0:05.500 = ever
    """

  expect_report(page, entries, heard, """
    Edit list
    Words  Take       From        To  Text
    1-21   mon 1  0:00.300  0:06.880  The ferry ran Monday– … saw it go out.

    Scores (lower is better)
                    Old  New
    Score           200  200
    Splices           0    0
    Changes of day    0    0
    Misread words     1    1
    Missing words     0    0

    To rerecord
    Words 16-21 (line 1): She never saw it go out.
      misread: "never" (take mon 1 has "ever" at 0:05.500)

    """)
}

test "a note that's refused is named by its line, and there's no report" with scenarios {
  entries = [paced("a", tide_said.replace("tide", "time"))]
  heard = "# Tuesday\nfix a 0:00.821 = tide\n"
  expect_result(
    tide_page,
    entries,
    heard,
    refusal("notes: line 2: no word of the take starts there"),
  )
}

test "an always clears a number or a name in every take, after the fixes" with scenarios {
  page = "Chapter 19\n\nIn 1984 Siobhan paid $5 to Dr. Grey. Then Siobhan went home to Shevaun."
  entries = [
    paced(
      "a",
      "chapter nineteen +600 in nineteen , Eighty-four shivawn paid five dollars to doctor gray",
    ),
    paced("b", "then shivawn went home to shivawn", day: 2),
  ]
  heard = """
    always nineteen = 19
    always nineteen eighty four = 1984
    always Shivawn = Siobhan
    always five dollars = $5
    always doctor gray = Dr. Grey
    always mister = Mr.
    fix b 0:01.700 = Shevaun
    """

  expect_report(page, entries, heard, """
    Edit list
    Words  Take      From        To  Text
    1-10   a     0:00.300  0:04.320  Chapter 19 In 1984 … $5 to Dr. Grey.
    11-16  b     0:00.300  0:02.200  Then Siobhan went home to Shevaun.

    Scores (lower is better)
                    Old  New
    Score            40   40
    Splices           1    1
    Changes of day    1    1
    Misread words     0    0
    Missing words     0    0

    To rerecord
    Nothing.

    """)
}

test "an always that would spoil a right reading is refused" with scenarios {
  page = "Dr. Grey was the only doctor on the island."
  entries = [paced("a", "doctor Grey was the only doctor on the island")]
  heard = """
    # The book's names
    always mister = Mr.
    always doctor = Dr.
    """

  expect_result(
    page,
    entries,
    heard,
    refusal("notes: line 3: the script itself has those words, so this would spoil right readings"),
  )
}
