// The whole command, with --gaps.
import server/scenarios { CommandResult, read_file, run_command, write_file }
import ./main { expect_stitched, with_tool }

test "a skip is reported only with --gaps" with scenarios {
  with_tool(() => {
    write_file("third", "id: 5\ndata: e\n\n")
    expect run_command("--gaps second third").stderr.contains("  Line 1: skipped ID 4\n")
    expect not run_command("second third").stderr.contains("skipped")
  })
}

test "IDs that are skipped between connections are missing, and so is a cut-off event"
    with scenarios {
  a = "retry: 3000\n\nid: 1\ndata: a\n\nid: 2\ndata: b\n\nid: 3\ndata: c\n"
  b = "id: 7\ndata: g\n\nid: 8\ndata: h\n\n"
  listing = """
    Connection 1: "a"
      Should have requested no Last-Event-ID
      Received 2 events: 2 kept, 0 replayed
      Line 9: cut off before its blank line, and not delivered
    Connection 2: "b"
      Should have requested Last-Event-ID "2", after 3000 ms
      Received 2 events: 2 kept, 0 replayed
      Line 1: skipped IDs 3 to 6
    In all, 4 events: 4 kept, 0 replayed
    Missing IDs 3 to 6, skipped at connection 2, line 1
    Events checked: 4 of 4. IDs missing: 4
    To recover, request Last-Event-ID "2"
    The next connection should request Last-Event-ID "8", after 3000 ms

    """

  stream = "id: 1\ndata: a\n\nid: 2\ndata: b\n\n" + b
  with_tool(() => expect_stitched("--gaps", [("a", a), ("b", b)], stream, listing, exit_code: 1))
}

test "a late event fills its gap, and then the exit code is 0" with scenarios {
  a = "id: 1\ndata: a\n\nid: 2\ndata: b\n\nid: 4\ndata: d\n\n"
  b = "id: 2\ndata: b\n\nid: 3\ndata: c\n\nid: 4\ndata: d\n\nid: 5\ndata: e\n\n"
  listing = """
    Connection 1: "a"
      Should have requested no Last-Event-ID
      Received 3 events: 3 kept, 0 replayed
      Line 7: skipped ID 3
    Connection 2: "b"
      Should have requested Last-Event-ID "4"
      Received 4 events: 2 kept, 2 replayed
      Line 1: discarded ID "2", a replay of connection 1, line 4
      Line 4: ID 3 came late
      Line 7: discarded ID "4", a replay of connection 1, line 7
    In all, 7 events: 5 kept, 2 replayed
    Events checked: 7 of 7. IDs missing: 0
    The next connection should request Last-Event-ID "5"

    """

  stream = a + "id: 3\ndata: c\n\nid: 5\ndata: e\n\n"
  with_tool(() => expect_stitched("--gaps", [("a", a), ("b", b)], stream, listing))
}

test "late events split a gap, and the ID to request keeps its zeros" with scenarios {
  a = "id: 008\ndata: a\n\nid: 014\ndata: g\n\n"
  b = "id: 009\ndata: b\n\nid: 011\ndata: d\n\nid: 015\ndata: h\n\n"
  listing = """
    Connection 1: "a"
      Should have requested no Last-Event-ID
      Received 2 events: 2 kept, 0 replayed
      Line 4: skipped IDs 9 to 13
    Connection 2: "b"
      Should have requested Last-Event-ID "014"
      Received 3 events: 3 kept, 0 replayed
      Line 1: ID 9 came late
      Line 4: ID 11 came late
    In all, 5 events: 5 kept, 0 replayed
    Missing ID 10, skipped at connection 1, line 4
    Missing IDs 12 to 13, skipped at connection 1, line 4
    Events checked: 5 of 5. IDs missing: 3
    To recover, request Last-Event-ID "009"
    The next connection should request Last-Event-ID "015"

    """

  with_tool(() => expect_stitched("--gaps", [("a", a), ("b", b)], a + b, listing, exit_code: 1))
}

test "a late event stays where it arrived, and only --gaps finds anything missing" with scenarios {
  stream = "id: 1\ndata: a\n\nid: 3\ndata: c\n\nid: 2\ndata: b\n\nid: 6\ndata: f\n\n"
  listing = """
    Connection 1: "a"
      Should have requested no Last-Event-ID
      Received 2 events: 2 kept, 0 replayed
    Connection 2: "b"
      Should have requested Last-Event-ID "3"
      Received 3 events: 2 kept, 1 replayed
      Line 1: discarded ID "3", a replay of connection 1, line 4
    In all, 5 events: 4 kept, 1 replayed
    The next connection should request Last-Event-ID "6"

    """

  with_tool(() => {
    write_file("a", "id: 1\ndata: a\n\nid: 3\ndata: c\n\n")
    write_file("b", "id: 3\ndata: c\n\nid: 2\ndata: b\n\nid: 6\ndata: f\n\n")
    run = run_command("--gaps a b")
    expect run.exit_code == 1 and run.stdout == stream
    expect run.stderr.contains("\nMissing IDs 4 to 5, skipped at connection 2, line 7\n")
    expect run_command("--out clean.sse --report /dev/stdout a b")
      == CommandResult { stdout: listing }
    expect read_file("clean.sse") == stream
  })
}

test "a restart leaves the old count's gap missing, with nothing to request" with scenarios {
  a = "id: 1\ndata: a\n\nid: 2\ndata: b\n\nid: 4\ndata: d\n\n"
  b = "id: 1\ndata: x\n\nid: 2\ndata: y\n\nid: 3\ndata: z\n\nid: 3\ndata: zz\n\nid: 4\ndata: w\n\n"
  listing = """
    Connection 1: "a"
      Should have requested no Last-Event-ID
      Received 3 events: 3 kept, 0 replayed
      Line 7: skipped ID 3
    Connection 2: "b"
      Should have requested Last-Event-ID "4"
      Received 5 events: 5 kept, 0 replayed
      Line 1: kept ID "1", which was on a different event at connection 1, line 1
      Line 1: the count starts again at 1
      Line 4: kept ID "2", which was on a different event at connection 1, line 4
      Line 10: kept ID "3", which was on a different event at connection 2, line 7
      Line 13: kept ID "4", which was on a different event at connection 1, line 7
    In all, 8 events: 8 kept, 0 replayed
    Missing ID 3, skipped at connection 1, line 7
    Events checked: 8 of 8. IDs missing: 1
    The next connection should request Last-Event-ID "4"

    """

  with_tool(() => expect_stitched("--gaps", [("a", a), ("b", b)], a + b, listing, exit_code: 1))
}

test "a replay can move a new count on" with scenarios {
  a = "id: 5\ndata: e\n\nid: 6\ndata: f\n\n"
  b = "id: 3\ndata: c\n\nid: 4\ndata: d\n\nid: 5\ndata: e\n\nid: 6\ndata: f\n\nid: 8\ndata: h\n\n"
  listing = """
    Connection 1: "a"
      Should have requested no Last-Event-ID
      Received 2 events: 2 kept, 0 replayed
    Connection 2: "b"
      Should have requested Last-Event-ID "6"
      Received 5 events: 3 kept, 2 replayed
      Line 1: the count starts again at 3
      Line 7: discarded ID "5", a replay of connection 1, line 1
      Line 10: discarded ID "6", a replay of connection 1, line 4
      Line 13: skipped ID 7
    In all, 7 events: 5 kept, 2 replayed
    Missing ID 7, skipped at connection 2, line 13
    Events checked: 7 of 7. IDs missing: 1
    To recover, request Last-Event-ID "6"
    The next connection should request Last-Event-ID "8"

    """

  stream = a + "id: 3\ndata: c\n\nid: 4\ndata: d\n\nid: 8\ndata: h\n\n"
  with_tool(() => expect_stitched("--gaps", [("a", a), ("b", b)], stream, listing, exit_code: 1))
}

test "only an event's own ID of up to 18 digits is checked" with scenarios {
  a = "id: 1\ndata: a\n\nid: 2\n\ndata: tick\n\nid: x9\ndata: b\n\n"
    + "id: 1000000000000000000\ndata: c\n\nid\ndata: d\n\nid: 999999999999999999\ndata: e\n\n"
  listing = """
    Connection 1: "a"
      Should have requested no Last-Event-ID
      Received 6 events: 6 kept, 0 replayed
      Line 17: skipped IDs 2 to 999999999999999998
    In all, 6 events: 6 kept, 0 replayed
    Missing IDs 2 to 999999999999999998, skipped at connection 1, line 17
    Events checked: 2 of 6. IDs missing: 999999999999999997
    To recover, request Last-Event-ID "1"
    The next connection should request Last-Event-ID "999999999999999999"

    """

  stream = a.replace("id\n", "id:\n")
  with_tool(() => expect_stitched("--gaps", [("a", a)], stream, listing, exit_code: 1))
}

test "--gaps checks the omitted events too" with scenarios {
  stream = "id: 1\ndata: a\n\nid: 2\n\ndata: b\n\nid: 4\n\n"
  listing = """
    Connection 1: "a"
      Should have requested no Last-Event-ID
      Received 4 events: 2 kept, 0 replayed, 2 omitted
      Line 10: skipped ID 3
    In all, 4 events: 2 kept, 0 replayed, 2 omitted
    Missing ID 3, skipped at connection 1, line 10
    Events checked: 3 of 4. IDs missing: 1
    To recover, request Last-Event-ID "2"
    The next connection should request Last-Event-ID "4"

    """

  with_tool(() => {
    write_file(
      "a",
      "id: 1\ndata: a\n\nid: 2\nevent: ping\ndata\n\ndata: b\n\nid: 4\nevent: ping\ndata\n\n",
    )
    expect run_command("--gaps --omit ping --report unused --report /dev/stdout a")
      == CommandResult { exit_code: 1, stdout: stream + listing }
    expect read_file("unused") is none
  })
}

test "a failure keeps its exit code when IDs are missing" with scenarios {
  (arguments, exit_code) =
    each(("x", 2), ("-r first", 2), ("-o missing/file", 3), ("-r missing/file", 3))
  with_tool(() => {
    write_file("third", "id: 5\ndata: e\n\n")
    expect run_command("--gaps first third").exit_code == 1
    expect run_command("--gaps first third {arguments}").exit_code == exit_code
  })
}
