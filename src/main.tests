// These tests run the real main on a simulated machine.
import server/scenarios { CommandResult, run_command, write_file }

fn with_tool(scene: fn()) {
  scenarios.run(main, autostart: false, files: [("script", "The cat sat. The dog ran.\n")], scene)
}

fn refusal(message: Str) -> CommandResult {
  CommandResult { exit_code: 2, stderr: "best-takes: {message}\n" }
}

test "the script is read" with scenarios {
  with_tool(() => {
    expect run_command("script") == CommandResult { stdout: "Script: 6 words\n" }
  })
}

test "a script that's missing or has no words is refused" with scenarios {
  with_tool(() => {
    expect run_command("x") == refusal("x: no such file or folder")
    write_file("script", "* * *\n")
    expect run_command("script") == refusal("script: the script has no words")
  })
}
