// These tests run the real main on a simulated machine.
import tasks
import server/scenarios { CommandResult, becomes_true, run_command, start_command }
import ./firm

const firm_folder = firm.files.map(((name, text)) => ("firm/{name}", copy text))

fn with_tool(scene: fn()) {
  scenarios.run(
    main,
    autostart: false,
    files: firm_folder.map(((path, text)) => (path[..], text[..])) + [
      ("t/jobs.csv", "id,name,team_id\n7,sync,3\n"),
      ("t/teams.csv", "id,name\n3,Ops\n"),
      ("bad/jobs.csv", "id,name\n7,a\n7,b\n"),
      ("semicolons/jobs.csv", "id;name\n7;sync\n7;copy\n"),
      ("stray/users.tsv", "id\tname\n1\t\"Big Al\n2\tBea\n3\tMonitor 27\"\n4\tDee\n"),
      ("clash/users.csv", "id,name,email\n17,Dana,dana@example.com\n"),
      ("clash/columns.txt", "[users]\nname: \{name} <\{email}>\n\nignore: email\n"),
      ("app.log", "team 6 set x [= 5]\r\n\nteam 12"),
      ("empty/README", ""),
      ("annotated", "job 7 [= sync]\r\nend [= x]"),
    ],
    scene,
  )
}

test "lines are annotated, and keep their endings" with scenarios {
  with_tool(() => {
    expect run_command("--tables t", input: "7\r\n\n3")
      == CommandResult { stdout: "7 [= maybe job sync -> team Ops]\r\n\n3 [= maybe team Ops]" }
    expect run_command("-t t --depth 0", input: "7").stdout == "7 [= maybe job sync -> ...]"
  })
}

test "a file is annotated, and its own marker is doubled" with scenarios {
  with_tool(() => {
    expect run_command("-t firm app.log")
      == CommandResult { stdout: "team 6 [= Payments] set x [== 5]\r\n\nteam 12 [= Platform]" }
  })
}

test "links that --depth hides are still evidence" with scenarios {
  with_tool(() => {
    expect run_command("-t firm --depth 0", input: "job 4417 failed for 902\nteam 6\n").stdout
      == "job 4417 [= nightly-export -> ...] failed for 902 [= account Acme Corp -> ...]\n"
        + "team 6 [= Payments]\n"
  })
}

test "--no-guesses keeps only the numbers that have evidence" with scenarios {
  with_tool(() => {
    expect run_command("-t t --no-guesses", input: "3\nteam 3\n3 is a team\n").stdout
      == "3\nteam 3 [= Ops]\n3 [= team Ops] is a team\n"
  })
}

test "--only gives notes to a table's IDs, and the others are still evidence" with scenarios {
  input = "job 4417 failed for 902\nuser 902 logged in\nteam 12 paged 902\nsaw 903\nsaw 4418"
  stdout = """
    job 4417 failed for 902 [= account Acme Corp -> owner Dana Okafor -> team Payments]
    user 902 logged in
    team 12 paged 902
    saw 903 [= maybe account Globex -> owner Priya Nair -> team Platform]
    saw 4418
    """
  with_tool(() => {
    expect run_command("-t firm --only accounts", input: input) == CommandResult { stdout }
  })
}

test "with --only, a chain stops only at a note that's printed" with scenarios {
  with_tool(() => {
    input = "job 4417 failed for account 902\nuser 17 joined team 6\n"
    expect run_command("-t firm --only jobs", input: input).stdout
      == "job 4417 [= nightly-export -> account Acme Corp -> owner Dana Okafor -> team Payments] "
        + "failed for account 902\nuser 17 joined team 6\n"
  })
}

test "--only takes any label, with spaces around it and more than once" with scenarios {
  names = each("Job, owner,jobs", " users ,\tjob_id ")
  with_tool(() => {
    input = "job 4417 for account 902 by user 17\n"
    expect run_command("-t firm --only '{names}'", input: input).stdout
      == "job 4417 [= nightly-export -> account Acme Corp -> owner Dana Okafor] for account 902 "
        + "by user 17 [= Dana Okafor -> team Payments]\n"
  })
}

test "--only works beside --no-guesses and --depth" with scenarios {
  with_tool(() => {
    input = "saw 903\nretrying 4418 for 903\n"
    expect run_command("-t firm --only accounts --no-guesses -d 1", input: input).stdout
      == "saw 903\nretrying 4418 for 903 [= account Globex -> owner Priya Nair -> ...]\n"
  })
}

test "choosing every table is the same as leaving --only out" with scenarios {
  with_tool(() => {
    input = "job 4417 for account 902 by user 17\nsaw 902\nsaw 6\njob 5\n"
    expect run_command("-t firm --only teams,users,accounts,jobs", input: input)
      == run_command("-t firm", input: input)
  })
}

test "an unknown or empty name stops the tool, unless it's stripping" with scenarios {
  (names, message) = each(
    ("jobs,widgets", "there's no table called 'widgets'"),
    (" shard ,jobs", "there's no table called 'shard'"),
    ("jobs users", "there's no table called 'jobs users'"),
    ("-", "there's no table called '-'"),
    ("jobs,", "a table's name is missing"),
    ("jobs, ,users", "a table's name is missing"),
    ("", "a table's name is missing"),
  )
  with_tool(() => {
    expect run_command("-t firm --only '{names}'", input: "job 4417\n")
      == CommandResult { exit_code: 2, stderr: "explain-ids: --only: {message}\n" }
    expect run_command("--strip {each("", "-t firm")} --only '{names}' annotated")
      == CommandResult { stdout: "job 7\r\nend" }
  })
}

test "text that was annotated twice is restored by stripping it twice" with scenarios {
  with_tool(() => {
    once = run_command("-t t", input: "7 and 3\n").stdout
    twice = run_command("-t t", input: once).stdout
    expect run_command("--strip", input: twice).stdout == once
    expect run_command("--strip -t t", input: once).stdout == "7 and 3\n"
  })
}

test "a mistake in the tables or the options stops the tool before it prints" with scenarios {
  (arguments, message) = each(
    ("-t bad", "explain-ids: jobs.csv:3: the ID 7 is listed twice\n"),
    ("-t semicolons", "explain-ids: jobs.csv:3: the ID 7 is listed twice\n"),
    ("-t stray", "explain-ids: users.tsv:2: a quoted cell has both a tab and a line break"),
    ("-t clash", "explain-ids: columns.txt:4: the column 'email' is both ignored and used\n"),
    ("-t empty", "explain-ids: the folder of tables has no .csv or .tsv file\n"),
    ("-t x", "explain-ids: x: no such file or folder\n"),
    ("", "give --tables DIR, or --strip"),
    ("-t t --depth 1001", "--depth"),
  )
  with_tool(() => {
    ran = run_command(arguments, input: "7\n")
    expect ran.exit_code == 2 and ran.stdout == "" and ran.stderr.contains(message)
  })
}

test "--strip reads a file or standard input, and keeps the line endings" with scenarios {
  with_tool(() => {
    expect run_command("--strip annotated") == CommandResult { stdout: "job 7\r\nend" }
    expect run_command("--strip", input: "7 [= a]\n\n") == CommandResult { stdout: "7\n\n" }
    expect run_command("--strip -", input: "") == CommandResult {}
  })
}

test "a note that was cut off doesn't swallow the next line" with scenarios {
  with_tool(() => {
    expect run_command("--strip", input: "7 [= a\nb] c\n").stdout == "7 [= a\nb] c\n"
  })
}

test "--strip undoes a doubled marker, and leaves a note that was cut off" with scenarios {
  input = "job 4417 [= nightly-export -> account Acme Corp] set x [== 5]\r\n"
    + "user 17 [= Dana\nteam 6 [= Payments]"
  with_tool(() => {
    expect run_command("--strip", input: input)
      == CommandResult { stdout: "job 4417 set x [= 5]\r\nuser 17 [= Dana\nteam 6" }
  })
}

test "a line is printed as soon as it's complete" with scenarios {
  with_tool(() => {
    process = start_command("--strip")
    process.type_text("7 [= a]\n8 [")
    expect becomes_true(1s, () => process.stdout() == "7\n")
    process.type_text("= b]\n")
    expect becomes_true(1s, () => process.stdout() == "7\n8\n")
    process.close_input()
    expect process.wait_for_exit(1m) == 0
  })
}

table Piece       | text: Str {
  id              | "7"
  label           | "team "
  other_id        | "3"
  marker          | " [="
  space           | " "
  close           | "]"
  newline         | "\n"
  carriage_return | "\r"
  unclosed_title  | "\u{1b}]"
}

type Typing = List<(Piece, Bool)> where it.size <= 24

test "input is printed line by line and restored, however it arrives" (typing: Typing)
    with scenarios {
  with_tool(() => {
    process = start_command("-t t")
    var input = ""
    for (piece, pauses) in typing {
      process.type_text(piece.text)
      input.add(piece.text)
      if pauses {
        expect becomes_true(1s, () => process.stdout().count("\n") == input.count("\n"))
        _ = tasks.sleep(10ms)
      }
    }

    process.close_input()
    expect process.wait_for_exit(1m) == 0
    expect process.stdout() == run_command("-t t", input: input).stdout
    expect run_command("--strip", input: process.stdout()).stdout == input
  })
}

test "a missing file is reported" with scenarios {
  with_tool(() => {
    expect run_command("--strip x")
      == CommandResult { exit_code: 2, stderr: "explain-ids: x: no such file or folder\n" }
  })
}

test "a reader that goes away ends the tool with 141" with scenarios {
  with_tool(() => {
    process = start_command("--strip annotated")
    process.close_output()
    expect process.wait_for_exit(1m) == 141
  })
}
