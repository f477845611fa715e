// The whole command, on the two slips that it tells from names: a forgotten value, and captures
// that are out of order.
import server/scenarios { CommandResult, read_file, run_command, write_file }
import ./main { expect_stitched, with_tool }
import ./main_generated { expect_as_modeled }
import ./names_model

table ValuedOption | typed: Str | long: Str {
  out              | "--out"    | "--out"
  short_out        | "-o"       | "--out"
  report           | "--report" | "--report"
  short_report     | "-r"       | "--report"
  omit             | "--omit"   | "--omit"
}

// What's in a series of names before and after the number.
table Series | stem: Str       | ending: Str {
  bare       | ""              | ""
  lettered   | "c"             | ".sse"
  tagged     | "c"             | "_eu"
  dated      | "log2/é-01-06_" | ".v1"
}

type Width = Int where 1 <= it <= 30

fn Series.name_of(self, number: Int, width: Width) -> Text {
  "{@stem}{number.zero_pad(width)}{@ending}"
}

table FileName | text: Str {
  one          | "c1"
  padded_one   | "c01"
  two          | "c2"
  ten          | "c10"
  no_number    | "c"
  other_stem   | "d2"
  other_ending | "c2x"
}

type Entry = file | folder | missing

fn event(id: Str) -> Text { "id: {id}\ndata: e{id}\n\n" }

// Returns captures with these names and one event each, and the stream that they make.
fn one_event_each(names: [Str], ids: [Int]) -> (List<(Str, Text)>, Text) {
  events = ids.map(id => event("{id}"))
  (List.filled_by(names.size, at => (names[at], events[at])), events.join(""))
}

fn forgotten_value(option: Str, value: Str) -> CommandResult {
  CommandResult {
    exit_code: 2,
    stderr: "stitch: \"{value}\" looks like a capture, and not a value for {option} (see --help)\n",
  }
}

test "a capture that's taken for a forgotten value is refused, and kept" with scenarios {
  (option, names) = each(
    ("--out", "c1 c2"),
    ("--report", "log/08.sse log/09.sse log/10.sse"),
    ("--omit", "1.sse 2.sse"),
  )
  files = names.words().map(name => (name, "retry: 500\n{event(name)}"))
  with_tool(() => {
    for (name, content) in files { write_file(name, content) }
    expect run_command("{option} {names}") == forgotten_value(option, files[0].0)
    for (name, content) in files { expect read_file(name) == content }
    expect run_command(names).stdout == names.words().map(name => event(name)).join("")
  })
}

test "a run that saves to the next name in a series can be repeated" with scenarios {
  listing = """
    Connection 1: "day1.sse"
      Should have requested no Last-Event-ID
      Received 2 events: 2 kept, 0 replayed
    Connection 2: "new.sse"
      Should have requested Last-Event-ID "2"
      Received 2 events: 1 kept, 1 replayed
      Line 1: discarded ID "2", a replay of connection 1, line 4
    In all, 4 events: 3 kept, 1 replayed
    The next connection should request Last-Event-ID "3"

    """

  with_tool(() => {
    write_file("day1.sse", event("1") + event("2"))
    write_file("new.sse", event("2") + event("3"))
    for _ in 0..2 {
      expect run_command("day1.sse new.sse --out day2.sse --report /dev/stdout")
        == CommandResult { stdout: listing }
      expect read_file("day2.sse") == event("1") + event("2") + event("3")
    }
  })
}

// A later value for the same option would leave the first capture unread, though unharmed.
test "no capture in a series is lost, whichever option's value is forgotten before a *" (
  option: ValuedOption,
  series: Series,
  numbers: List<u16>,
  width: Width,
  is_given_again: Bool,
) with scenarios {
  names = Set.of(numbers + [9, 10]).map(number => series.name_of(number, width)).sorted()
  again = if is_given_again { "{option.typed} new" } else { "" }
  with_tool(() => {
    for name in names { write_file(name, event(name)) }
    expect run_command("{option.typed} {names.join(" ")} {again}")
      == forgotten_value(option.long, names[0])
    for name in names { expect read_file(name) == event(name) }
    expect read_file("new") is none
  })
}

// A capture that can't be read doesn't hide the refusal.
test "a value is refused just when the model says so" (
  option: ValuedOption,
  value: FileName,
  oldest: FileName,
  later: List<FileName>,
  entries: [Entry; 7],
) with scenarios {
  captures = [oldest] + later
  files = FileName.all.filter(name => entries[Int(name)] == :file)
  is_refused = files.has(value)
    and captures.any(name => files.has(name) and names_model.is_refused(value.text, name.text))
  with_tool(() => {
    for name in FileName.all {
      match entries[Int(name)] {
        :file => write_file(name.text, event(name.text))
        :folder => write_file("{name.text}/inside", "")
        :missing => {}
      }
    }

    run = run_command("{captures.map(name => name.text).join(" ")} {option.typed} {value.text}")
    expect (run == forgotten_value(option.long, value.text)) == is_refused
    if is_refused {
      for name in files { expect read_file(name.text) == event(name.text) }
    } else if captures.all(name => files.has(name) and name != value) {
      is_unwritable = option != :omit and entries[Int(value)] == :folder
      expect run.exit_code == if is_unwritable { 3 } else { 0 }
    }
  })
}

test "the first capture that may be out of order gets a warning, and stays where it is"
    with scenarios {
  listing = """
    Connection 1: "1.sse"
      Should have requested no Last-Event-ID
      Received 1 event: 1 kept, 0 replayed
    Connection 2: "10.sse"
      Should have requested Last-Event-ID "1"
      Received 1 event: 1 kept, 0 replayed
    Connection 3: "2.sse"
      Should have requested Last-Event-ID "10"
      Received 1 event: 1 kept, 0 replayed
    Connection 4: "20.sse"
      Should have requested Last-Event-ID "2"
      Received 1 event: 1 kept, 0 replayed
    Connection 5: "3.sse"
      Should have requested Last-Event-ID "20"
      Received 1 event: 1 kept, 0 replayed
    The captures may be out of order: "2.sse" comes after "10.sse"
    In all, 5 events: 5 kept, 0 replayed
    The next connection should request Last-Event-ID "3"

    """

  (captures, stream) =
    one_event_each(["1.sse", "10.sse", "2.sse", "20.sse", "3.sse"], [1, 10, 2, 20, 3])
  with_tool(() => expect_stitched("", captures, stream, listing))
}

test "the warning goes by the first number that differs, and leaves --gaps alone" with scenarios {
  listing = """
    Connection 1: "d6-10"
      Should have requested no Last-Event-ID
      Received 1 event: 1 kept, 0 replayed
    Connection 2: "d7-1"
      Should have requested Last-Event-ID "1"
      Received 1 event: 1 kept, 0 replayed
    Connection 3: "d7-10"
      Should have requested Last-Event-ID "2"
      Received 1 event: 1 kept, 0 replayed
      Line 1: skipped IDs 3 to 4
    Connection 4: "d7-9"
      Should have requested Last-Event-ID "5"
      Received 1 event: 1 kept, 0 replayed
      Line 1: ID 3 came late
    The captures may be out of order: "d7-9" comes after "d7-10"
    In all, 4 events: 4 kept, 0 replayed
    Missing ID 4, skipped at connection 3, line 1
    Events checked: 4 of 4. IDs missing: 1
    To recover, request Last-Event-ID "3"
    The next connection should request Last-Event-ID "3"

    """

  (captures, stream) = one_event_each(["d6-10", "d7-1", "d7-10", "d7-9"], [1, 2, 5, 3])
  with_tool(() => expect_stitched("--gaps", captures, stream, listing, exit_code: 1))
}

test "a number has to be both lower and shorter to get a warning" with scenarios {
  listing = """
    Connection 1: "c63"
      Should have requested no Last-Event-ID
      Received 1 event: 1 kept, 0 replayed
    Connection 2: "c62"
      Should have requested Last-Event-ID "1"
      Received 1 event: 1 kept, 0 replayed
    Connection 3: "b7"
      Should have requested Last-Event-ID "2"
      Received 1 event: 1 kept, 0 replayed
    Connection 4: "b008"
      Should have requested Last-Event-ID "3"
      Received 1 event: 1 kept, 0 replayed
    Connection 5: "b9"
      Should have requested Last-Event-ID "4"
      Received 1 event: 1 kept, 0 replayed
    In all, 5 events: 5 kept, 0 replayed
    The next connection should request Last-Event-ID "5"

    """

  (captures, stream) = one_event_each(["c63", "c62", "b7", "b008", "b9"], [1, 2, 3, 4, 5])
  with_tool(() => expect_stitched("", captures, stream, listing))
}

test "there's a warning just when * has put a series in the wrong order" (
  series: Series,
  numbers: List<u16>,
  width: Width,
) with scenarios {
  order = Set.of(numbers + [9])
    .map(number => Int(number))
    .sorted_by(number => series.name_of(number, width))
  names = order.map(number => series.name_of(number, width))
  with_tool(() => {
    for at, name in names { write_file(name, event("{order[at]}")) }
    run = run_command(names.join(" "))
    expect run.exit_code == 0 and run.stdout == order.map(id => event("{id}")).join("")
    expect run.stderr.count("may be out of order") == if order.is_sorted() { 0 } else { 1 }
  })
}

test "the models agree on captures with any names, in any order" (
  oldest: FileName,
  later: List<FileName>,
) with scenarios {
  names = ([oldest] + later).map(name => name.text)
  captures = names.map(name => event(name).into_bytes())
  with_tool(() => expect_as_modeled(captures, file_names: names))
}
