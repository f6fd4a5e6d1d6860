// These tests run the real main on a simulated machine, and are about its files, options and exit
// codes. Those in command/ run it in the same way, and check whole reports, subject by subject.
import json
import system { FakeDisk, FakeEnv, FakeLog, FakeStdout }
import server/scenarios { CommandResult, run_command, start_command, write_file }
import ./samples { spoken, tide_page, tide_said }
import ./studio { Studio }
import ./takes { ListedTake }

fn with_tool(scene: fn()) {
  scenarios.run(
    main,
    autostart: false,
    files: [("script", "The cat sat. The dog ran.\n"), ("takes", "[]")],
    scene,
  )
}

// An option is only passed if it's given here.
pub fn run_on(
  page: Str,
  listing: [ListedTake],
  notes_text: Str? = none,
  lead_in_ms: Int? = none,
) -> CommandResult {
  var result = CommandResult {}
  with_tool(() => {
    var command = "script takes"
    write_file("script", page)
    write_file("takes", json.encode(copy listing))
    if lead_in_ms is some(ms) { command.add(" --lead-in {ms}") }
    if notes_text is some(text) {
      write_file("notes", text)
      command.add(" --notes notes")
    }

    result = run_command(command)
  })

  result
}

pub fn report(printed: Str) -> CommandResult { CommandResult { stdout: printed } }

pub fn refusal(message: Str) -> CommandResult {
  CommandResult { exit_code: 2, stderr: "best-takes: {message}\n" }
}

test "with no takes, the whole script is listed for rerecording" with scenarios {
  with_tool(() => {
    result = run_command("script takes")
    expect result.exit_code == 0 and result.stderr == ""
    expect result.stdout.contains("To rerecord\nWords 1-6 (line 1): The cat sat. The dog ran.\n")
  })
}

test "a script that's missing or has no words is refused" with scenarios {
  with_tool(() => {
    expect run_command("x takes") == refusal("x: no such file or folder")
    write_file("script", "* * *\n")
    expect run_command("script takes") == refusal("script: the script has no words")
  })
}

test "takes that are missing or malformed are refused" with scenarios {
  with_tool(() => {
    expect run_command("script x") == refusal("x: no such file or folder")
    write_file("takes", `[{"name": "a", "day": "2027-02-30", "length_ms": 0, "words": []}]`)
    expect run_command("script takes")
      == refusal(`takes: "[0].day": must be a date, such as 2026-01-02`)
  })
}

test "two takes with one name are refused, even if one is rejected" with scenarios {
  page = "The tide was out. Mara walked to the old pier."
  listing = [
    spoken("mon-1", "The tide was out +600 Mara walked to the old pier"),
    spoken("mon-1", "Mara walked to the old pier", rejected: true),
  ]

  expect run_on(page, listing) == refusal("takes: two takes are named mon-1")
}

test "notes that are missing or aren't UTF-8 are refused" with scenarios {
  with_tool(() => {
    expect run_command("script takes --notes x") == refusal("x: no such file or folder")
    write_file("notes", [u8('#'), 0xff])
    result = run_command("script takes --notes notes")
    expect result.exit_code == 2 and result.stdout == "" and result.stderr.contains("UTF-8")
  })
}

test "an empty file of notes is the same as none" with scenarios {
  listing = [spoken("a", tide_said.replace("old", "cold"))]
  plain = run_on(tide_page, listing)
  expect plain.exit_code == 0 and run_on(tide_page, listing, "") == plain
}

test "a note that's refused is named by its line, and there's no report" with scenarios {
  listing = [spoken("a", tide_said.replace("tide", "time"))]
  notes_text = "reject a 0:00.000-0:00.200\nfix a 0:00.821 = tide\n"
  expect run_on(tide_page, listing, notes_text)
    == refusal("notes: line 2: no word of the take starts there")
}

test "a lead-in that isn't a whole number from 0 to 2000 is refused" with scenarios {
  value = each("2001", "0.4", "-1", "400ms", "1e3", "soon", "99999999999999999999", "")
  with_tool(() => {
    result = run_command("script takes --lead-in {value}")
    expect result.exit_code == 2 and result.stdout == "" and result.stderr.contains("lead-in")
  })
}

test "an option that's given twice is refused, by its name" with scenarios {
  (name, options) = each(
    ("--notes", "--notes monday --notes tuesday"),
    ("--notes", "--notes=monday --lead-in 400 --notes monday"),
    ("--lead-in", "--lead-in 400 --lead-in 800"),
    ("--lead-in", "--lead-in 0 --notes monday --lead-in=0"),
  )

  with_tool(() => {
    write_file("takes", json.encode([spoken("a", "the cat sat")]))
    write_file("monday", "reject a 0:00.000-0:01.000\n")
    write_file("tuesday", "# Nothing more\n")
    result = run_command("script takes {options}")
    expect result.exit_code == 2 and result.stdout == ""
    expect result.stderr.contains("{name} was given twice")
  })
}

test "the help describes the lead-in" with scenarios {
  with_tool(() => {
    expect run_command("--help").stdout.contains("--lead-in MS  start each clip")
  })
}

fn disk_with_one_take() -> FakeDisk {
  var disk = FakeDisk.new()
  disk.files["script"] = copy "Go.".bytes
  disk.files["takes"] =
    copy `[{"name": "a", "day": "2027-01-04", "length_ms": 0, "words": []}]`.bytes
  disk
}

test "a wrong answer from Python stops the run, and no edit is printed"
    with Env = FakeEnv.new(),
      Fs, Disk = disk_with_one_take(),
      Log = FakeLog.new(),
      Stdout, Console = FakeStdout.new() {
  Env.arguments = ["script", "takes"]
  Studio.match_take.answer_next([0])
  expect main() == 1 and Stdout.out == ""
  expect Log.lines.any(line => line.contains("the old module failed: its match doesn't fit"))
}

test "output that can't be written is reported" with scenarios {
  with_tool(() => {
    process = start_command("script takes")
    process.close_output()
    expect process.wait_for_exit(1m) == 3
  })
}
