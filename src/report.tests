import json
import ./capture
import ./report_model

test "a report has each request and each finding" {
  var stitched = History()
  stitched.add_connection(capture.decode("id: 1\ndata: a\n\nretry: 50\nid: 2\n"))
  stitched.add_connection(capture.decode("id: 1\ndata: a\n\nid: 1\ndata: b\n\nid\n\n"))
  stitched.add_connection(capture.decode(""))
  expect text(stitched, ["a", "b", "c"]) == """
    Connection 1: "a"
      Should have requested no Last-Event-ID
      Received 1 event: 1 kept, 0 replayed
      Line 5: cut off before its blank line, and not delivered
    Connection 2: "b"
      Should have requested Last-Event-ID "1", after 50 ms
      Received 2 events: 1 kept, 1 replayed
      Line 1: discarded ID "1", a replay of connection 1, line 1
      Line 4: kept ID "1", which was on a different event at connection 1, line 1
    Connection 3: "c"
      Should have requested no Last-Event-ID, after 50 ms
      Received 0 events: 0 kept, 0 replayed
    In all, 3 events: 2 kept, 1 replayed
    The next connection should request no Last-Event-ID, after 50 ms

    """
}

test "what the gap check finds is in line order, after an event's other finding" {
  var stitched = History(checks_gaps: true)
  stitched.add_connection(capture.decode("id: 02\ndata: a\n\nid: 07\ndata: b\n\n"))
  stitched.add_connection(
    capture.decode(
      "id: 04\ndata: c\n\nid: 02\ndata: a\n\nid: 02\ndata: d\n\nid: 07\ndata: b\n\nid: 9\ndata"
    )
  )
  expect text(stitched, ["a", "b"]).contains("""
      Line 4: skipped IDs 3 to 6
    Connection 2: "b"
      Should have requested Last-Event-ID "07"
      Received 4 events: 2 kept, 2 replayed
      Line 1: ID 4 came late
      Line 4: discarded ID "02", a replay of connection 1, line 1
      Line 7: kept ID "02", which was on a different event at connection 1, line 1
      Line 7: the count starts again at 2
      Line 10: discarded ID "07", a replay of connection 1, line 4
      Line 10: skipped IDs 3 to 6
      Line 13: cut off before its blank line, and not delivered
    """)
}

test "omitted events have a count of their own, and the gap check still sees them" {
  var stitched = History(checks_gaps: true, omitted_kinds: [copy "ping".bytes])
  stitched.add_connection(capture.decode("id: 1\ndata: a\n\nid: 3\nevent: ping\ndata: b\n\n"))
  stitched.add_connection(capture.decode("id: 3\nevent: ping\ndata: b\n\nid: 4\ndata: c\n\n"))
  expect text(stitched, ["a", "b"]) == """
    Connection 1: "a"
      Should have requested no Last-Event-ID
      Received 2 events: 1 kept, 0 replayed, 1 omitted
      Line 4: skipped ID 2
    Connection 2: "b"
      Should have requested Last-Event-ID "3"
      Received 2 events: 1 kept, 1 replayed, 0 omitted
      Line 1: discarded ID "3", a replay of connection 1, line 4
    In all, 4 events: 2 kept, 1 replayed, 1 omitted
    Missing ID 2, skipped at connection 1, line 4
    Events checked: 4 of 4. IDs missing: 1
    To recover, request Last-Event-ID "1"
    The next connection should request Last-Event-ID "4"

    """
}

test "the summary is there even if no event was checked" {
  var stitched = History(checks_gaps: true)
  stitched.add_connection(capture.decode("id: a\ndata: a\n\n"))
  expect text(stitched, ["a"]).ends_with("""
    In all, 1 event: 1 kept, 0 replayed
    Events checked: 0 of 1. IDs missing: 0
    The next connection should request Last-Event-ID "a"

    """)
}

test "the total missing is exact beyond 64 bits" {
  var stitched = History(checks_gaps: true), sent = ""
  for count in 0..20 {
    sent.add("id: 0\ndata: {count}\n\nid: 999999999999999999\ndata: z\n\n")
  }

  stitched.add_connection(capture.decode(sent))
  expect text(stitched, ["a"]).contains("checked: 40 of 40. IDs missing: 19999999999999999960\n")
}

test "the report matches the model's for every order of a few events, with two spellings" {
  ids = ["1", "2", "3", "03", "4", "6"]
  for order in 0..ids.size.pow(5) {
    var sent = ""
    for at in 0..5 {
      sent.add("id: {ids[order / ids.size.pow(at) % ids.size]}\ndata: a\n\n")
    }

    var stitched = History(checks_gaps: true)
    stitched.add_connection(capture.decode(sent))
    expect text(stitched, ["0"])
      == report_model.expected_report(["0"], [copy sent.bytes], checks_gaps: true)
  }
}

expect order_warning(["\u{1b}\"10", "\u{1b}\"2"])
  == `The captures may be out of order: "\u001b\"2" comes after "\u001b\"10"` + "\n"

test quoted {
  " é "                 => `" é "`
  `a"b\`                => `"a\"b\\"`
  "\u{1b}[2J\u{202e}\n" => `"\u001b[2J\u202e\u000a"`
  "\u{10fe80}"          => `"\udbff\ude80"`
}

test "a quoted ID is safe to show, and reads back exactly" (id: Text) {
  expect not quoted(id).char_list().any(char => char.is_unsafe_to_print())
  expect json.decode<Text>(quoted(id)) == id
}

test "every character that has to be escaped reads back exactly" {
  var id = ""
  for code in 0..=0x10ffff {
    if Char.of(u32(code)) is some(char) and char.is_unsafe_to_print() { id.push_char(char) }
  }

  expect not quoted(id).char_list().any(char => char.is_unsafe_to_print())
  expect json.decode<Text>(quoted(id)) == id
}

expect Tally { received: 3000, replayed: 1000 }.phrase(is_omitting: false)
  == "3000 events: 2000 kept, 1000 replayed"

expect Tally { received: 3000, replayed: 1000, omitted: 500 }.phrase(is_omitting: true)
  == "3000 events: 1500 kept, 1000 replayed, 500 omitted"
