// These tests run the real main on a simulated machine.
import server/scenarios { CommandResult, becomes_true, run_command, start_command }

fn with_tool(scene: fn()) {
  scenarios.run(
    main,
    autostart: false,
    files: [("annotated", "job 7 [= sync]\r\nend [= x]")],
    scene,
  )
}

test "--strip reads a file or standard input, and keeps the line endings" with scenarios {
  with_tool(() => {
    expect run_command("--strip annotated") == CommandResult { stdout: "job 7\r\nend" }
    expect run_command("--strip", input: "7 [= a]\n\n") == CommandResult { stdout: "7\n\n" }
    expect run_command("--strip -", input: "") == CommandResult {}
  })
}

test "a note that was cut off doesn't swallow the next line" with scenarios {
  with_tool(() => {
    expect run_command("--strip", input: "7 [= a\nb] c\n").stdout == "7 [= a\nb] c\n"
  })
}

test "a line is printed as soon as it's complete" with scenarios {
  with_tool(() => {
    process = start_command("--strip")
    process.type_text("7 [= a]\n8 [")
    expect becomes_true(1s, () => process.stdout() == "7\n")
    process.type_text("= b]\n")
    expect becomes_true(1s, () => process.stdout() == "7\n8\n")
    process.close_input()
    expect process.wait_for_exit(1m) == 0
  })
}

test "a missing file is reported" with scenarios {
  with_tool(() => {
    expect run_command("--strip x")
      == CommandResult { exit_code: 2, stderr: "explain-ids: x: no such file or folder\n" }
  })
}

test "a reader that goes away ends the tool with 141" with scenarios {
  with_tool(() => {
    process = start_command("--strip annotated")
    process.close_output()
    expect process.wait_for_exit(1m) == 141
  })
}
