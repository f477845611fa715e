// These tests run the real main on a simulated machine. Those in main_*.tests do too, with the
// two helpers here, and each of those files has one subject.
import server/scenarios {
  CommandResult, check_all_or_nothing, check_concurrent, main_host, read_file, run_command,
  start_command, write_file,
}

const first =
  "retry: 3000\n\nid: 1\ndata: a\n\nid: 2\nevent: price\ndata: b\ndata: c\n\nid: 3\ndata: cu"

const second =
  "id: 2\r\nevent: price\r\ndata: b\r\ndata: c\r\n\r\nid: 3\r\ndata: cut\r\n\r\ndata: cut\r\n\r\n"

const joined_stream =
  "id: 1\ndata: a\n\nid: 2\nevent: price\ndata: b\ndata: c\n\nid: 3\ndata: cut\n\ndata: cut\n\n"

const joined_report = """
  Connection 1: "first"
    Should have requested no Last-Event-ID
    Received 2 events: 2 kept, 0 replayed
    Line 11: cut off before its blank line, and not delivered
  Connection 2: "second"
    Should have requested Last-Event-ID "2", after 3000 ms
    Received 3 events: 2 kept, 1 replayed
    Line 1: discarded ID "2", a replay of connection 1, line 6
  In all, 5 events: 4 kept, 1 replayed
  The next connection should request Last-Event-ID "3", after 3000 ms

  """

// The machine starts with the captures `first` and `second`.
pub fn with_tool(scene: fn()) {
  scenarios.run(main, autostart: false, files: [("first", first), ("second", second)], scene)
}

// Writes the captures, each a name and its content, and runs the command on them in that order.
// It has to give these outputs whether the stream is printed or saved, and the same stream without
// --gaps.
pub fn expect_stitched(
  options: Str,
  captures: [(Str, Text)],
  stream: Str,
  report: Str? = none,
  exit_code: Int = 0,
) {
  for (name, content) in captures { write_file(name, content) }
  arguments = "{options} {captures.map(((name, _)) => name).join(" ")}"

  printed = run_command(arguments)
  expect printed.exit_code == exit_code
  expect printed.stdout == stream
  if report is some(text) { expect printed.stderr == text }

  expect run_command("--out clean.sse --report /dev/stdout {arguments}")
    == CommandResult { exit_code, stdout: printed.stderr }
  expect read_file("clean.sse") == stream

  if options.contains("--gaps") {
    expect run_command(arguments.replace("--gaps", "")).stdout == stream
  }
}

// Joining

test "two connections become one stream and a report" with scenarios {
  with_tool(() => {
    expect run_command("first second")
      == CommandResult { stdout: joined_stream, stderr: joined_report }
  })
}

test "a replay is known whatever its line endings, and a byte-order mark is skipped"
    with scenarios {
  a = "\u{feff}id: 1\rdata: x\rdata\rdata:  y\r\rid: 2\rdata: cu"
  b = ": hello\r\n\r\ndata:x\r\ndata:\ndata:  y\rid:1\r\n\r\nid: 2\r\ndata: cut\r\n\r"
  stream = "id: 1\ndata: x\ndata:\ndata:  y\n\nid: 2\ndata: cut\n\n"
  with_tool(() => expect_stitched("", [("a", a), ("b", b)], stream))
}

test "an event with no ID is kept in the middle of a replay, and inherits the replayed ID"
    with scenarios {
  b = "id: 1\ndata: a\n\ndata: +5\n\nid: 2\ndata: b\n\n"
  a = b + "id: 3\ndata: c\n\n"
  stream = a + "id: 1\n\ndata: +5\n\nid: 2\n\n"
  with_tool(() => expect_stitched("", [("a", a), ("b", b)], stream))
}

test "the ID and the delay are carried over an empty capture, until a later one changes them"
    with scenarios {
  a = "retry: 250\n\nid: x\"y\\\ndata: a\n\n"
  c = "id\n\nretry: 900\n: pi"
  stream = "id: x\"y\\\ndata: a\n\nid:\n\n"
  listing = """
    Connection 1: "a"
      Should have requested no Last-Event-ID
      Received 1 event: 1 kept, 0 replayed
    Connection 2: "b"
      Should have requested Last-Event-ID "x\\"y\\\\", after 250 ms
      Received 0 events: 0 kept, 0 replayed
    Connection 3: "c"
      Should have requested Last-Event-ID "x\\"y\\\\", after 250 ms
      Received 0 events: 0 kept, 0 replayed
    In all, 1 event: 1 kept, 0 replayed
    The next connection should request no Last-Event-ID, after 900 ms

    """

  with_tool(() => expect_stitched("", [("a", a), ("b", ""), ("c", c)], stream, listing))
}

test "a clean stream clears the ID of a capture before it, if its own captures did" with scenarios {
  with_tool(() => {
    write_file("reset", "id\n\ndata: z\n\n")
    expect run_command("reset -o clean").exit_code == 0
    run = run_command("second clean")
    expect run.stdout == run_command("second reset").stdout
    expect run.stderr.ends_with("The next connection should request no Last-Event-ID\n")
  })
}

// README.md warns of this.
test "a file is one connection, so a cut-off event runs on into whatever was appended"
    with scenarios {
  (cut, next) = ("id: 3\ndata: cu", "id: 4\ndata: d\n\n")
  with_tool(() => {
    expect_stitched("", [("a", cut + next)], "id: 3\ndata: cuid: 4\ndata: d\n\n")
    expect_stitched("", [("cut", cut), ("a", next)], next)
  })
}

// Saving the outputs

test "the stream and the report can be saved" with scenarios {
  with_tool(() => {
    expect run_command("first second -o clean -r report") == CommandResult {}
    expect read_file("clean") == joined_stream
    expect read_file("report") == joined_report
  })
}

test "an output never replaces a capture or the other output" with scenarios {
  (arguments, message) = each(
    ("-o ./second", "the stream's file is one of the captures"),
    ("-o new -r first", "the report's file is one of the captures"),
    ("-o new -r ./new", "the stream and the report are the same file"),
  )
  with_tool(() => {
    refusal = run_command("first second {arguments}")
    expect refusal.exit_code == 2 and refusal.stderr.contains(message)
    expect read_file("first") == first and read_file("second") == second
    expect read_file("new") is none
  })
}

test "whatever fails, a saved stream is the old one or the new one" with scenarios {
  with_tool(() => {
    expect run_command("first -o clean").exit_code == 0
    check_all_or_nothing("first second -o clean")
  })
}

test "two runs that save the same file act as if one ran after the other" with scenarios {
  with_tool(() => check_concurrent("first -o clean", "first second -o clean"))
}

// Failures and their exit codes

test "at least one capture is needed" with scenarios {
  with_tool(() => {
    expect run_command("").exit_code == 2
    expect run_command("--help").stdout.contains("CAPTURE")
  })
}

test "a capture that can't be read stops the run before any output" with scenarios {
  with_tool(() => {
    expect run_command("first x")
      == CommandResult { exit_code: 2, stderr: "stitch: \"x\": no such file or folder\n" }
  })
}

test "an output that can't be written is an error" with scenarios {
  option = each("-o", "-r")
  with_tool(() => {
    failure = run_command("first {option} missing/file")
    expect failure.exit_code == 3
    expect failure.stderr == "stitch: can't write \"missing/file\": no such file or folder\n"
  })
}

test "a full disk is an error, and leaves the old output" with scenarios {
  option = each("-o", "-r")
  with_tool(() => {
    write_file("saved", "old")
    main_host().edit_disk(disk => { disk.free_bytes = 0 })
    failure = run_command("first {option} saved")
    expect failure.exit_code == 3
    expect failure.stderr == "stitch: can't write \"saved\": the disk is full\n"
    expect read_file("saved") == "old"
  })
}

test "a reader that goes away ends the tool with 141" with scenarios {
  with_tool(() => {
    process = start_command("first")
    process.close_output()
    expect process.wait_for_exit(1m) == 141
  })
}

test "a run that fails leaves every file as it was" with scenarios {
  (arguments, exit_code, words) = each(
    ("a b --out ./a", 2, "captures"),
    ("a gone", 2, "gone"),
    ("--gaps both --out nowhere/clean.sse", 3, "nowhere/clean.sse"),
  )
  (a, b) = ("id: 1\ndata: a\n\n", "id: 3\ndata: c\n\n")
  with_tool(() => {
    write_file("a", a)
    write_file("b", b)
    write_file("both", a + b)
    failure = run_command(arguments)
    expect failure.exit_code == exit_code
      and failure.stdout == ""
      and failure.stderr.contains(words)
    expect read_file("a") == a and read_file("b") == b and read_file("both") == a + b
    expect read_file("nowhere/clean.sse") is none

    later = run_command("a")
    expect later.exit_code == 0 and later.stdout == a
  })
}
