// The whole command, with --omit.
import system
import server/scenarios { CommandResult, read_file, run_command, write_file }
import ./main { expect_stitched, with_tool }

test "--omit leaves the pings out, and a replayed ping is still a replay" with scenarios {
  a = "id: 1\nevent: cpu\ndata: 40\n\nid: 2\nevent: ping\ndata: \{}\n\nid: 3\nevent: cpu\ndata: 41\n\n"
  b = "id: 2\nevent: ping\ndata: \{}\n\nid: 3\nevent: cpu\ndata: 41\n\n"
    + "event: ping\ndata: \{}\n\nid: 4\nevent: cpu\ndata: 42\n\n"
  stream =
    "id: 1\nevent: cpu\ndata: 40\n\nid: 3\nevent: cpu\ndata: 41\n\nid: 4\nevent: cpu\ndata: 42\n\n"
  listing = """
    Connection 1: "a"
      Should have requested no Last-Event-ID
      Received 3 events: 2 kept, 0 replayed, 1 omitted
    Connection 2: "b"
      Should have requested Last-Event-ID "3"
      Received 4 events: 1 kept, 2 replayed, 1 omitted
      Line 1: discarded ID "2", a replay of connection 1, line 5
      Line 5: discarded ID "3", a replay of connection 1, line 9
    In all, 7 events: 3 kept, 2 replayed, 2 omitted
    The next connection should request Last-Event-ID "4"

    """

  with_tool(() => expect_stitched("--omit ping", [("a", a), ("b", b)], stream, listing))
}

test "an omitted event gets no line of its own, and a cut-off one isn't counted" with scenarios {
  a =
    "id: 1\ndata: a\n\nid: 1\nevent: ping\ndata: \{}\n\nid: 1\ndata: b\n\nevent: ping\ndata: \{}\n"
  b = "event: ping\ndata: \{}\n\n"
  stream = "id: 1\ndata: a\n\nid: 1\ndata: b\n\n"
  listing = """
    Connection 1: "a"
      Should have requested no Last-Event-ID
      Received 3 events: 2 kept, 0 replayed, 1 omitted
      Line 8: kept ID "1", which was on a different event at connection 1, line 1
      Line 11: cut off before its blank line, and not delivered
    Connection 2: "b"
      Should have requested Last-Event-ID "1"
      Received 1 event: 0 kept, 0 replayed, 1 omitted
    In all, 4 events: 2 kept, 0 replayed, 2 omitted
    The next connection should request Last-Event-ID "1"

    """

  with_tool(() => expect_stitched("--omit ping", [("a", a), ("b", b)], stream, listing))
}

test "the third count is there even if the type never comes" with scenarios {
  listing = """
    Connection 1: "a"
      Should have requested no Last-Event-ID
      Received 1 event: 1 kept, 0 replayed, 0 omitted
    In all, 1 event: 1 kept, 0 replayed, 0 omitted
    The next connection should request Last-Event-ID "1", after 500 ms

    """

  stream = "id: 1\nevent: ping\ndata: \{}\n\n"
  with_tool(
    () => expect_stitched("--omit pong", [("a", "retry: 500\n\n{stream}")], stream, listing)
  )
}

test "an omitted event's ID stays where a kept event or the next connection needs it"
    with scenarios {
  (sent, stream) = each(
    ("id: 2\nevent: ping\ndata\n\ndata: b\n\n", "id: 2\n\ndata: b\n\n"),
    ("id\nevent: ping\ndata\n\ndata: b\n\n", "id:\n\ndata: b\n\n"),
    ("id: 2\nevent: ping\ndata\n\n", "id: 2\n\n"),
    ("id: 1\nevent: ping\ndata\n\ndata: b\n\n", "data: b\n\n"),
  )
  start = "id: 1\ndata: a\n\n"
  with_tool(() => expect_stitched("--omit ping", [("a", start + sent)], start + stream))
}

test "a type has to match whole and exactly, and may be named twice" with scenarios {
  a = "event: ping\ndata: 1\n\nevent: Ping\ndata: 2\n\nevent: ping2\ndata: 3\n\n"
    + "event: log\ndata: 4\n\nevent: log,debug\ndata: 5\n\nevent: debug\ndata: 6\n\ndata: ping\n\n"
  stream = "event: Ping\ndata: 2\n\nevent: ping2\ndata: 3\n\n"
    + "event: log\ndata: 4\n\nevent: debug\ndata: 6\n\ndata: ping\n\n"
  with_tool(() => expect_stitched("--omit ping --omit log,debug --omit ping", [("a", a)], stream))
}

test "--omit message also matches an event that names no type" with scenarios {
  a = "data: a\r\n\r\nevent: message\r\ndata: b\r\n\r\n"
    + "event: message\r\nevent: cpu\r\ndata: c\r\ndata: d\r\n\r\nevent:\r\ndata: e\r\n\r\n"
  stream = "event: cpu\ndata: c\ndata: d\n\n"
  with_tool(() => expect_stitched("--omit message", [("a", a)], stream))
}

test "a type may have spaces, a dash or any other character" with scenarios {
  kind = each(" ping", "ping ", "-x", "a=b", "é", "\u{10feff}")
  argument = system.decode_file_name(kind)  // The simulated machine takes it escaped.
  stream = "event: ping\ndata: b\n\n"
  a = "event: {kind}\ndata: a\n\n" + stream
  with_tool(() => expect_stitched("'--omit={argument}'", [("a", a)], stream))
}

test "an empty type is a wrong command line" with scenarios {
  options = each("--omit ''", "--omit=", "--omit ping --omit '' -o new -r report")
  with_tool(() => {
    write_file("a", "data: a\n\n")
    expect run_command("{options} a")
      == CommandResult { exit_code: 2, stderr: "stitch: --omit: the type is empty (see --help)\n" }
    expect read_file("new") is none and read_file("report") is none
  })
}

test "--help describes --omit" with scenarios {
  with_tool(() => { expect run_command("--help").stdout.contains("--omit TYPE") })
}
