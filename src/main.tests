// These tests run the real main on a simulated machine.
import server/scenarios { CommandResult, run_command, write_file }

fn with_tool(scene: fn()) {
  scenarios.run(
    main,
    autostart: false,
    files: [("script", "The cat sat. The dog ran.\n"), ("takes", "[]")],
    scene,
  )
}

fn refusal(message: Str) -> CommandResult {
  CommandResult { exit_code: 2, stderr: "best-takes: {message}\n" }
}

test "the script and the takes are read" with scenarios {
  with_tool(() => {
    expect run_command("script takes") == CommandResult { stdout: "Words: 6, takes: 0\n" }
  })
}

test "a script that's missing or has no words is refused" with scenarios {
  with_tool(() => {
    expect run_command("x takes") == refusal("x: no such file or folder")
    write_file("script", "* * *\n")
    expect run_command("script takes") == refusal("script: the script has no words")
  })
}

test "takes that are missing or malformed are refused" with scenarios {
  with_tool(() => {
    expect run_command("script x") == refusal("x: no such file or folder")
    write_file("takes", `[{"name": "a", "day": "2027-02-30", "length_ms": 0, "words": []}]`)
    expect run_command("script takes")
      == refusal(`takes: "[0].day": must be a date, such as 2026-01-02`)
  })
}
