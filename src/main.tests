// These tests run the real main on a simulated machine.
import system { FakeDisk, FakeEnv, FakeLog, FakeStdout }
import server/scenarios { CommandResult, run_command, start_command, write_file }
import ./studio { Studio }

fn with_tool(scene: fn()) {
  scenarios.run(
    main,
    autostart: false,
    files: [("script", "The cat sat. The dog ran.\n"), ("takes", "[]")],
    scene,
  )
}

fn refusal(message: Str) -> CommandResult {
  CommandResult { exit_code: 2, stderr: "best-takes: {message}\n" }
}

test "with no takes, the whole script is listed for rerecording" with scenarios {
  with_tool(() => {
    result = run_command("script takes")
    expect result.exit_code == 0 and result.stderr == ""
    expect result.stdout.contains("To rerecord\nWords 1-6 (line 1): The cat sat. The dog ran.\n")
  })
}

test "output that can't be written is reported" with scenarios {
  with_tool(() => {
    process = start_command("script takes")
    process.close_output()
    expect process.wait_for_exit(1m) == 3
  })
}

test "a script that's missing or has no words is refused" with scenarios {
  with_tool(() => {
    expect run_command("x takes") == refusal("x: no such file or folder")
    write_file("script", "* * *\n")
    expect run_command("script takes") == refusal("script: the script has no words")
  })
}

test "takes that are missing or malformed are refused" with scenarios {
  with_tool(() => {
    expect run_command("script x") == refusal("x: no such file or folder")
    write_file("takes", `[{"name": "a", "day": "2027-02-30", "length_ms": 0, "words": []}]`)
    expect run_command("script takes")
      == refusal(`takes: "[0].day": must be a date, such as 2026-01-02`)
  })
}

fn disk_with_one_take() -> FakeDisk {
  var disk = FakeDisk.new()
  disk.files["script"] = copy "Go.".bytes
  disk.files["takes"] =
    copy `[{"name": "a", "day": "2027-01-04", "length_ms": 0, "words": []}]`.bytes
  disk
}

test "a wrong answer from Python stops the run, and no edit is printed"
    with Env = FakeEnv.new(),
      Fs, Disk = disk_with_one_take(),
      Log = FakeLog.new(),
      Stdout, Console = FakeStdout.new() {
  Env.arguments = ["script", "takes"]
  Studio.match_take.answer_next([0])
  expect main() == 1 and Stdout.out == ""
  expect Log.lines.any(line => line.contains("the old module failed: its match doesn't fit"))
}
