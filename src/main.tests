// These tests run the real main on a simulated machine.
import server/scenarios {
  CommandResult, check_all_or_nothing, check_concurrent, main_host, read_file, run_command,
  start_command, write_file,
}
import ./browser { Browser, without_kinds, without_replays }
import ./names_model
import ./report_model

const first =
  "retry: 3000\n\nid: 1\ndata: a\n\nid: 2\nevent: price\ndata: b\ndata: c\n\nid: 3\ndata: cu"

const second =
  "id: 2\r\nevent: price\r\ndata: b\r\ndata: c\r\n\r\nid: 3\r\ndata: cut\r\n\r\ndata: cut\r\n\r\n"

const joined_stream =
  "id: 1\ndata: a\n\nid: 2\nevent: price\ndata: b\ndata: c\n\nid: 3\ndata: cut\n\ndata: cut\n\n"

const joined_report = """
  Connection 1: "first"
    Should have requested no Last-Event-ID
    Received 2 events: 2 kept, 0 replayed
    Line 11: cut off before its blank line, and not delivered
  Connection 2: "second"
    Should have requested Last-Event-ID "2", after 3000 ms
    Received 3 events: 2 kept, 1 replayed
    Line 1: discarded ID "2", a replay of connection 1, line 6
  In all, 5 events: 4 kept, 1 replayed
  The next connection should request Last-Event-ID "3", after 3000 ms

  """

// The machine starts with the captures `first` and `second`.
pub fn with_tool(scene: fn()) {
  scenarios.run(main, autostart: false, files: [("first", first), ("second", second)], scene)
}

// Writes the captures, each a name and its content, and runs the command on them in that order.
// It has to give these outputs whether the stream is printed or saved, and the same stream without
// --gaps.
pub fn expect_stitched(
  options: Str,
  captures: [(Str, Text)],
  stream: Str,
  report: Str? = none,
  exit_code: Int = 0,
) {
  for (name, content) in captures { write_file(name, content) }
  arguments = "{options} {captures.map(((name, _)) => name).join(" ")}"

  printed = run_command(arguments)
  expect printed.exit_code == exit_code
  expect printed.stdout == stream
  if report is some(text) { expect printed.stderr == text }

  expect run_command("--out clean.sse --report /dev/stdout {arguments}")
    == CommandResult { exit_code, stdout: printed.stderr }
  expect read_file("clean.sse") == stream

  if options.contains("--gaps") {
    expect run_command(arguments.replace("--gaps", "")).stdout == stream
  }
}

pub fn event(id: Str) -> Text { "id: {id}\ndata: e{id}\n\n" }

test "two connections become one stream and a report" with scenarios {
  with_tool(() => {
    expect run_command("first second")
      == CommandResult { stdout: joined_stream, stderr: joined_report }
  })
}

test "a capture that can't be read stops the run before any output" with scenarios {
  with_tool(() => {
    expect run_command("first x")
      == CommandResult { exit_code: 2, stderr: "stitch: \"x\": no such file or folder\n" }
  })
}

test "at least one capture is needed" with scenarios {
  with_tool(() => {
    expect run_command("").exit_code == 2
    expect run_command("--help").stdout.contains("CAPTURE")
  })
}

test "a reader that goes away ends the tool with 141" with scenarios {
  with_tool(() => {
    process = start_command("first")
    process.close_output()
    expect process.wait_for_exit(1m) == 141
  })
}

test "the stream and the report can be saved" with scenarios {
  with_tool(() => {
    expect run_command("first second -o clean -r report") == CommandResult {}
    expect read_file("clean") == joined_stream
    expect read_file("report") == joined_report
  })
}

test "an output never replaces a capture or the other output" with scenarios {
  (arguments, message) = each(
    ("-o ./second", "the stream's file is one of the captures"),
    ("-o new -r first", "the report's file is one of the captures"),
    ("-o new -r ./new", "the stream and the report are the same file"),
  )
  with_tool(() => {
    refusal = run_command("first second {arguments}")
    expect refusal.exit_code == 2 and refusal.stderr.contains(message)
    expect read_file("first") == first and read_file("second") == second
    expect read_file("new") is none
  })
}

test "an output that can't be written is an error" with scenarios {
  option = each("-o", "-r")
  with_tool(() => {
    failure = run_command("first {option} missing/file")
    expect failure.exit_code == 3
    expect failure.stderr == "stitch: can't write \"missing/file\": no such file or folder\n"
  })
}

test "a full disk is an error, and leaves the old output" with scenarios {
  option = each("-o", "-r")
  with_tool(() => {
    write_file("saved", "old")
    main_host().edit_disk(disk => { disk.free_bytes = 0 })
    failure = run_command("first {option} saved")
    expect failure.exit_code == 3
    expect failure.stderr == "stitch: can't write \"saved\": the disk is full\n"
    expect read_file("saved") == "old"
  })
}

test "whatever fails, a saved stream is the old one or the new one" with scenarios {
  with_tool(() => {
    expect run_command("first -o clean").exit_code == 0
    check_all_or_nothing("first second -o clean")
  })
}

test "two runs that save the same file act as if one ran after the other" with scenarios {
  with_tool(() => check_concurrent("first -o clean", "first second -o clean"))
}

// There are few pieces, and some are whole events, so that replays are common.
table Piece       | text: Str {
  first_event     | "id: 1\ndata: a\n\n"
  second_event    | "id:2\r\ndata: a\r\ndata\r\n\r\n"
  reused_id       | "id: 1\ndata: b\n\n"
  inheriting      | "data: a\r\r"
  id_one          | "id: 1\n"
  id_two          | "id: 2\r"
  padded_id       | "id:  1\n"
  empty_id        | "id\n"
  id_with_nul     | "id: \u{0}\n"
  kind            | "event: é\n"
  plain_kind      | "event: message\n"
  empty_kind      | "event:\n"
  data_line       | "data:  b: c\n"
  open_line       | "data"
  comment         | ": ping\n"
  retry           | "retry: 5\n"
  other_retry     | "retry:70\r"
  bad_retry       | "retry: 1s\n"
  empty_retry     | "retry\n"
  byte_order_mark | "\u{feff}"
  lf              | "\n"
  cr              | "\r"
}

data Sample { pieces: List<Piece>, lost_bytes: LostBytes }
type LostBytes = Int where 0 <= it <= 6

fn Sample.bytes(self) -> List<u8> {
  sent = @pieces.map(piece => piece.text).join("")
  copy sent.bytes[..max(sent.size - @lost_bytes, 0)]
}

// The types to omit. The pieces have the first two, and never the third.
table EventKind | text: Str {
  plain         | "message"
  accented      | "é"
  absent        | "pong"
}

fn omit_options(omitted: [Str]) -> Text { omitted.map(kind => " --omit {kind}").join("") }

// Runs the command on these captures, and compares all that it writes with the models.
// Unless they're given names, the captures are numbered from 0.
fn expect_as_modeled(captures: [List<u8>], omitted: [Str] = [], file_names: [Str]? = none) {
  numbers = List.filled_by(captures.size, at => "{at}")
  numbered = numbers.map(number => number[..])
  names = file_names else numbered
  var live = Browser {}, arguments = omit_options(omitted)
  for at, bytes in captures {
    write_file(names[at], bytes)
    arguments.add(" {names[at]}")
    _ = live.receive(bytes)
  }

  run = run_command(arguments)
  var afterward = Browser {}
  expect run.exit_code == 0
  expect afterward.receive(run.stdout).cut_off_line is none
  kept = without_kinds(without_replays(live.deliveries), omitted)
  expect afterward == Browser { last_id: live.last_id, deliveries: kept }
  expect run.stderr == report_model.expected_report(names, captures, omitted: omitted)

  // --gaps leaves the stream alone, and only adds lines to the report.
  checked = run_command("--gaps{arguments}")
  expect checked.stdout == run.stdout
  expect checked.stderr.lines().filter(line => not is_about_gaps(line)) == run.stderr.lines()
  expect checked.stderr
    == report_model.expected_report(names, captures, checks_gaps: true, omitted: omitted)
  expect checked.exit_code == if checked.stderr.contains("\nMissing") { 1 } else { 0 }
}

fn is_about_gaps(line: Str) -> Bool {
  ["skipped", "came late", "starts again", "Events checked", "To recover"].any(
    words => line.contains(words)
  )
}

test "a browser gets from the clean stream what it got live, less the reported replays" (
  oldest: Sample,
  later: List<Sample>,
) with scenarios {
  with_tool(() => expect_as_modeled(([oldest] + later).map(sample => sample.bytes())))
}

// There are few numbers, so that gaps are often split and filled, and events often come again.
type Small = Int where 0 <= it <= 12

type Step =
  | event(Small)
  | padded_event(Small)
  | changed_event(Small)
  | typed_event(Small)
  | id_alone(Small)
  | piece(Piece)
  | drop

fn captures_of(steps: [Step]) -> List<List<u8>> {
  var captures = List<List<u8>>(), sent = ""
  for step in steps {
    match step {
      :event(number) => sent.add("id: {number}\ndata: a\n\n")
      :padded_event(number) => sent.add("id: 00{number}\ndata: a\n\n")
      :changed_event(number) => sent.add("id: {number}\ndata: b\n\n")
      :typed_event(number) => sent.add("id: {number}\nevent: é\ndata: a\n\n")
      :id_alone(number) => sent.add("id: {number}\n\n")
      :piece(piece) => sent.add(piece.text)
      :drop => captures.push(replace(edit sent, "").into_bytes())
    }
  }

  captures + [sent.into_bytes()]
}

test "the models agree on numbered events in any order" (steps: List<Step>) with scenarios {
  with_tool(() => expect_as_modeled(captures_of(steps)))
}

test "the models agree whichever types are omitted" (
  steps: List<Step>,
  one: EventKind,
  more: List<EventKind>,
) with scenarios {
  omitted = ([one] + more).map(kind => kind.text)
  with_tool(() => expect_as_modeled(captures_of(steps), omitted))
}

// Each ID comes on both types, so an omitted event can be replayed, reused and inherited from.
test "the models agree on every order of four events, with one type omitted" with scenarios {
  events: List<Step> = [:event(1), :event(3), :typed_event(1), :typed_event(3), :piece(:inheriting)]
  with_tool(
    () => for order in 0..events.size.pow(4) {
      var steps = List.filled_by(4, at => events[order / events.size.pow(at) % events.size])
      steps.insert(2, :drop)
      expect_as_modeled(captures_of(steps), ["é"])
    }
  )
}

test "the models agree wherever a connection drops, and the next one starts over" with scenarios {
  sent = Piece.all.map(piece => piece.text).join("")
  with_tool(
    () => for size in 0..=sent.size {
      expect_as_modeled([copy sent.bytes[..size], copy sent.bytes, copy sent.bytes[size..]])
    }
  )
}

test "a clean stream can stand in for its captures in a later run" (a: Sample, b: Sample, c: Sample)
    with scenarios {
  with_tool(() => {
    for (name, sample) in [("a", a), ("b", b), ("c", c)] { write_file(name, sample.bytes()) }
    expect run_command("a b -o clean").exit_code == 0
    expect run_command("clean").stdout == read_file("clean")
    expect run_command("clean c").stdout == run_command("a b c").stdout
    expect run_command("first clean c").stdout == run_command("first a b c").stdout
    expect run_command("c clean").stdout == run_command("c a b").stdout
  })
}

test "a clean stream can stand in for its captures in a run that omits the same types" (
  a: List<Step>,
  b: List<Step>,
  c: List<Step>,
  kind: EventKind,
) with scenarios {
  omit = omit_options([kind.text])
  with_tool(() => {
    for (name, steps) in [("a", a), ("b", b), ("c", c)] {
      write_file(name, captures_of(steps).join([]))
    }

    expect run_command("{omit} b -o clean").exit_code == 0
    expect run_command("{omit} a clean c").stdout == run_command("{omit} a b c").stdout
  })
}

test "a clean stream clears the ID of a capture before it, if its own captures did" with scenarios {
  with_tool(() => {
    write_file("reset", "id\n\ndata: z\n\n")
    expect run_command("reset -o clean").exit_code == 0
    run = run_command("second clean")
    expect run.stdout == run_command("second reset").stdout
    expect run.stderr.ends_with("The next connection should request no Last-Event-ID\n")
  })
}

fn forgotten_value(option: Str, value: Str) -> CommandResult {
  CommandResult {
    exit_code: 2,
    stderr: "stitch: \"{value}\" looks like a capture, and not a value for {option} (see --help)\n",
  }
}

test "a capture that's taken for a forgotten value is refused, and kept" with scenarios {
  (option, names) = each(
    ("--out", "c1 c2"),
    ("--report", "log/08.sse log/09.sse log/10.sse"),
    ("--omit", "1.sse 2.sse"),
  )
  files = names.words().map(name => (name, "retry: 500\n{event(name)}"))
  with_tool(() => {
    for (name, content) in files { write_file(name, content) }
    expect run_command("{option} {names}") == forgotten_value(option, files[0].0)
    for (name, content) in files { expect read_file(name) == content }
    expect run_command(names).stdout == names.words().map(name => event(name)).join("")
  })
}

test "a run that saves to the next name in a series can be repeated" with scenarios {
  listing = """
    Connection 1: "day1.sse"
      Should have requested no Last-Event-ID
      Received 2 events: 2 kept, 0 replayed
    Connection 2: "new.sse"
      Should have requested Last-Event-ID "2"
      Received 2 events: 1 kept, 1 replayed
      Line 1: discarded ID "2", a replay of connection 1, line 4
    In all, 4 events: 3 kept, 1 replayed
    The next connection should request Last-Event-ID "3"

    """

  with_tool(() => {
    write_file("day1.sse", event("1") + event("2"))
    write_file("new.sse", event("2") + event("3"))
    for _ in 0..2 {
      expect run_command("day1.sse new.sse --out day2.sse --report /dev/stdout")
        == CommandResult { stdout: listing }
      expect read_file("day2.sse") == event("1") + event("2") + event("3")
    }
  })
}

table ValuedOption | typed: Str | long: Str {
  out              | "--out"    | "--out"
  short_out        | "-o"       | "--out"
  report           | "--report" | "--report"
  short_report     | "-r"       | "--report"
  omit             | "--omit"   | "--omit"
}

// What's in a series of names before and after the number.
table Series | stem: Str       | ending: Str {
  bare       | ""              | ""
  lettered   | "c"             | ".sse"
  tagged     | "c"             | "_eu"
  dated      | "log2/é-01-06_" | ".v1"
}

type Width = Int where 1 <= it <= 30

fn Series.name_of(self, number: Int, width: Width) -> Text {
  "{@stem}{number.zero_pad(width)}{@ending}"
}

// A later value for the same option would leave the first capture unread, though unharmed.
test "no capture in a series is lost, whichever option's value is forgotten before a *" (
  option: ValuedOption,
  series: Series,
  numbers: List<u16>,
  width: Width,
  is_given_again: Bool,
) with scenarios {
  names = Set.of(numbers + [9, 10]).map(number => series.name_of(number, width)).sorted()
  again = if is_given_again { "{option.typed} new" } else { "" }
  with_tool(() => {
    for name in names { write_file(name, event(name)) }
    expect run_command("{option.typed} {names.join(" ")} {again}")
      == forgotten_value(option.long, names[0])
    for name in names { expect read_file(name) == event(name) }
    expect read_file("new") is none
  })
}

table FileName | text: Str {
  one          | "c1"
  padded_one   | "c01"
  two          | "c2"
  ten          | "c10"
  no_number    | "c"
  other_stem   | "d2"
  other_ending | "c2x"
}

type Entry = file | folder | missing

// A capture that can't be read doesn't hide the refusal.
test "a value is refused just when the model says so" (
  option: ValuedOption,
  value: FileName,
  oldest: FileName,
  later: List<FileName>,
  entries: [Entry; 7],
) with scenarios {
  captures = [oldest] + later
  files = FileName.all.filter(name => entries[Int(name)] == :file)
  is_refused = files.has(value)
    and captures.any(name => files.has(name) and names_model.is_refused(value.text, name.text))
  with_tool(() => {
    for name in FileName.all {
      match entries[Int(name)] {
        :file => write_file(name.text, event(name.text))
        :folder => write_file("{name.text}/inside", "")
        :missing => {}
      }
    }

    run = run_command("{captures.map(name => name.text).join(" ")} {option.typed} {value.text}")
    expect (run == forgotten_value(option.long, value.text)) == is_refused
    if is_refused {
      for name in files { expect read_file(name.text) == event(name.text) }
    } else if captures.all(name => files.has(name) and name != value) {
      is_unwritable = option != :omit and entries[Int(value)] == :folder
      expect run.exit_code == if is_unwritable { 3 } else { 0 }
    }
  })
}

// Returns captures with these names and one event each, and the stream that they make.
fn one_event_each(names: [Str], ids: [Int]) -> (List<(Str, Text)>, Text) {
  events = ids.map(id => event("{id}"))
  (List.filled_by(names.size, at => (names[at], events[at])), events.join(""))
}

test "the first capture that may be out of order gets a warning, and stays where it is"
    with scenarios {
  listing = """
    Connection 1: "1.sse"
      Should have requested no Last-Event-ID
      Received 1 event: 1 kept, 0 replayed
    Connection 2: "10.sse"
      Should have requested Last-Event-ID "1"
      Received 1 event: 1 kept, 0 replayed
    Connection 3: "2.sse"
      Should have requested Last-Event-ID "10"
      Received 1 event: 1 kept, 0 replayed
    Connection 4: "20.sse"
      Should have requested Last-Event-ID "2"
      Received 1 event: 1 kept, 0 replayed
    Connection 5: "3.sse"
      Should have requested Last-Event-ID "20"
      Received 1 event: 1 kept, 0 replayed
    The captures may be out of order: "2.sse" comes after "10.sse"
    In all, 5 events: 5 kept, 0 replayed
    The next connection should request Last-Event-ID "3"

    """

  (captures, stream) =
    one_event_each(["1.sse", "10.sse", "2.sse", "20.sse", "3.sse"], [1, 10, 2, 20, 3])
  with_tool(() => expect_stitched("", captures, stream, listing))
}

test "the warning goes by the first number that differs, and leaves --gaps alone" with scenarios {
  listing = """
    Connection 1: "d6-10"
      Should have requested no Last-Event-ID
      Received 1 event: 1 kept, 0 replayed
    Connection 2: "d7-1"
      Should have requested Last-Event-ID "1"
      Received 1 event: 1 kept, 0 replayed
    Connection 3: "d7-10"
      Should have requested Last-Event-ID "2"
      Received 1 event: 1 kept, 0 replayed
      Line 1: skipped IDs 3 to 4
    Connection 4: "d7-9"
      Should have requested Last-Event-ID "5"
      Received 1 event: 1 kept, 0 replayed
      Line 1: ID 3 came late
    The captures may be out of order: "d7-9" comes after "d7-10"
    In all, 4 events: 4 kept, 0 replayed
    Missing ID 4, skipped at connection 3, line 1
    Events checked: 4 of 4. IDs missing: 1
    To recover, request Last-Event-ID "3"
    The next connection should request Last-Event-ID "3"

    """

  (captures, stream) = one_event_each(["d6-10", "d7-1", "d7-10", "d7-9"], [1, 2, 5, 3])
  with_tool(() => expect_stitched("--gaps", captures, stream, listing, exit_code: 1))
}

test "a number has to be both lower and shorter to get a warning" with scenarios {
  listing = """
    Connection 1: "c63"
      Should have requested no Last-Event-ID
      Received 1 event: 1 kept, 0 replayed
    Connection 2: "c62"
      Should have requested Last-Event-ID "1"
      Received 1 event: 1 kept, 0 replayed
    Connection 3: "b7"
      Should have requested Last-Event-ID "2"
      Received 1 event: 1 kept, 0 replayed
    Connection 4: "b008"
      Should have requested Last-Event-ID "3"
      Received 1 event: 1 kept, 0 replayed
    Connection 5: "b9"
      Should have requested Last-Event-ID "4"
      Received 1 event: 1 kept, 0 replayed
    In all, 5 events: 5 kept, 0 replayed
    The next connection should request Last-Event-ID "5"

    """

  (captures, stream) = one_event_each(["c63", "c62", "b7", "b008", "b9"], [1, 2, 3, 4, 5])
  with_tool(() => expect_stitched("", captures, stream, listing))
}

test "there's a warning just when * has put a series in the wrong order" (
  series: Series,
  numbers: List<u16>,
  width: Width,
) with scenarios {
  order = Set.of(numbers + [9])
    .map(number => Int(number))
    .sorted_by(number => series.name_of(number, width))
  names = order.map(number => series.name_of(number, width))
  with_tool(() => {
    for at, name in names { write_file(name, event("{order[at]}")) }
    run = run_command(names.join(" "))
    expect run.exit_code == 0 and run.stdout == order.map(id => event("{id}")).join("")
    expect run.stderr.count("may be out of order") == if order.is_sorted() { 0 } else { 1 }
  })
}

test "the models agree on captures with any names, in any order" (
  oldest: FileName,
  later: List<FileName>,
) with scenarios {
  names = ([oldest] + later).map(name => name.text)
  captures = names.map(name => event(name).into_bytes())
  with_tool(() => expect_as_modeled(captures, file_names: names))
}

// README.md warns of this.
test "a file is one connection, so a cut-off event runs on into whatever was appended"
    with scenarios {
  (cut, next) = ("id: 3\ndata: cu", "id: 4\ndata: d\n\n")
  with_tool(() => {
    expect_stitched("", [("a", cut + next)], "id: 3\ndata: cuid: 4\ndata: d\n\n")
    expect_stitched("", [("cut", cut), ("a", next)], next)
  })
}

test "a replay is known whatever its line endings, and a byte-order mark is skipped"
    with scenarios {
  a = "\u{feff}id: 1\rdata: x\rdata\rdata:  y\r\rid: 2\rdata: cu"
  b = ": hello\r\n\r\ndata:x\r\ndata:\ndata:  y\rid:1\r\n\r\nid: 2\r\ndata: cut\r\n\r"
  stream = "id: 1\ndata: x\ndata:\ndata:  y\n\nid: 2\ndata: cut\n\n"
  with_tool(() => expect_stitched("", [("a", a), ("b", b)], stream))
}

test "an event with no ID is kept in the middle of a replay, and inherits the replayed ID"
    with scenarios {
  b = "id: 1\ndata: a\n\ndata: +5\n\nid: 2\ndata: b\n\n"
  a = b + "id: 3\ndata: c\n\n"
  stream = a + "id: 1\n\ndata: +5\n\nid: 2\n\n"
  with_tool(() => expect_stitched("", [("a", a), ("b", b)], stream))
}

test "the ID and the delay are carried over an empty capture, until a later one changes them"
    with scenarios {
  a = "retry: 250\n\nid: x\"y\\\ndata: a\n\n"
  c = "id\n\nretry: 900\n: pi"
  stream = "id: x\"y\\\ndata: a\n\nid:\n\n"
  listing = """
    Connection 1: "a"
      Should have requested no Last-Event-ID
      Received 1 event: 1 kept, 0 replayed
    Connection 2: "b"
      Should have requested Last-Event-ID "x\\"y\\\\", after 250 ms
      Received 0 events: 0 kept, 0 replayed
    Connection 3: "c"
      Should have requested Last-Event-ID "x\\"y\\\\", after 250 ms
      Received 0 events: 0 kept, 0 replayed
    In all, 1 event: 1 kept, 0 replayed
    The next connection should request no Last-Event-ID, after 900 ms

    """

  with_tool(() => expect_stitched("", [("a", a), ("b", ""), ("c", c)], stream, listing))
}

test "a run that fails leaves every file as it was" with scenarios {
  (arguments, exit_code, words) = each(
    ("a b --out ./a", 2, "captures"),
    ("a gone", 2, "gone"),
    ("--gaps both --out nowhere/clean.sse", 3, "nowhere/clean.sse"),
  )
  (a, b) = ("id: 1\ndata: a\n\n", "id: 3\ndata: c\n\n")
  with_tool(() => {
    write_file("a", a)
    write_file("b", b)
    write_file("both", a + b)
    failure = run_command(arguments)
    expect failure.exit_code == exit_code
      and failure.stdout == ""
      and failure.stderr.contains(words)
    expect read_file("a") == a and read_file("b") == b and read_file("both") == a + b
    expect read_file("nowhere/clean.sse") is none

    later = run_command("a")
    expect later.exit_code == 0 and later.stdout == a
  })
}
