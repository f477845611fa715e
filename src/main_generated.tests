// The whole command, on generated captures. It's compared with the slow models, and with itself
// when a clean stream stands in for some of the captures.
import server/scenarios { read_file, run_command, write_file }
import ./browser { Browser, without_kinds, without_replays }
import ./main { with_tool }
import ./report_model

// There are few pieces, and some are whole events, so that replays are common.
table Piece       | text: Str {
  first_event     | "id: 1\ndata: a\n\n"
  second_event    | "id:2\r\ndata: a\r\ndata\r\n\r\n"
  reused_id       | "id: 1\ndata: b\n\n"
  inheriting      | "data: a\r\r"
  id_one          | "id: 1\n"
  id_two          | "id: 2\r"
  padded_id       | "id:  1\n"
  empty_id        | "id\n"
  id_with_nul     | "id: \u{0}\n"
  kind            | "event: é\n"
  plain_kind      | "event: message\n"
  empty_kind      | "event:\n"
  data_line       | "data:  b: c\n"
  open_line       | "data"
  comment         | ": ping\n"
  retry           | "retry: 5\n"
  other_retry     | "retry:70\r"
  bad_retry       | "retry: 1s\n"
  empty_retry     | "retry\n"
  byte_order_mark | "\u{feff}"
  lf              | "\n"
  cr              | "\r"
}

data Sample { pieces: List<Piece>, lost_bytes: LostBytes }
type LostBytes = Int where 0 <= it <= 6

fn Sample.bytes(self) -> List<u8> {
  sent = @pieces.map(piece => piece.text).join("")
  copy sent.bytes[..max(sent.size - @lost_bytes, 0)]
}

// There are few numbers, so that gaps are often split and filled, and events often come again.
type Small = Int where 0 <= it <= 12

type Step =
  | event(Small)
  | padded_event(Small)
  | changed_event(Small)
  | typed_event(Small)
  | id_alone(Small)
  | piece(Piece)
  | drop

fn captures_of(steps: [Step]) -> List<List<u8>> {
  var captures = List<List<u8>>(), sent = ""
  for step in steps {
    match step {
      :event(number) => sent.add("id: {number}\ndata: a\n\n")
      :padded_event(number) => sent.add("id: 00{number}\ndata: a\n\n")
      :changed_event(number) => sent.add("id: {number}\ndata: b\n\n")
      :typed_event(number) => sent.add("id: {number}\nevent: é\ndata: a\n\n")
      :id_alone(number) => sent.add("id: {number}\n\n")
      :piece(piece) => sent.add(piece.text)
      :drop => captures.push(replace(edit sent, "").into_bytes())
    }
  }

  captures + [sent.into_bytes()]
}

// The types to omit. The pieces have the first two, and never the third.
table EventKind | text: Str {
  plain         | "message"
  accented      | "é"
  absent        | "pong"
}

fn omit_options(omitted: [Str]) -> Text { omitted.map(kind => " --omit {kind}").join("") }

// Runs the command on these captures, and compares all that it writes with the models.
// Unless they're given names, the captures are numbered from 0.
pub fn expect_as_modeled(captures: [List<u8>], omitted: [Str] = [], file_names: [Str]? = none) {
  numbers = List.filled_by(captures.size, at => "{at}")
  numbered = numbers.map(number => number[..])
  names = file_names else numbered
  var live = Browser {}, arguments = omit_options(omitted)
  for at, bytes in captures {
    write_file(names[at], bytes)
    arguments.add(" {names[at]}")
    _ = live.receive(bytes)
  }

  run = run_command(arguments)
  var afterward = Browser {}
  expect run.exit_code == 0
  expect afterward.receive(run.stdout).cut_off_line is none
  kept = without_kinds(without_replays(live.deliveries), omitted)
  expect afterward == Browser { last_id: live.last_id, deliveries: kept }
  expect run.stderr == report_model.expected_report(names, captures, omitted: omitted)

  // --gaps leaves the stream alone, and only adds lines to the report.
  checked = run_command("--gaps{arguments}")
  expect checked.stdout == run.stdout
  expect checked.stderr.lines().filter(line => not is_about_gaps(line)) == run.stderr.lines()
  expect checked.stderr
    == report_model.expected_report(names, captures, checks_gaps: true, omitted: omitted)
  expect checked.exit_code == if checked.stderr.contains("\nMissing") { 1 } else { 0 }
}

fn is_about_gaps(line: Str) -> Bool {
  ["skipped", "came late", "starts again", "Events checked", "To recover"].any(
    words => line.contains(words)
  )
}

test "a browser gets from the clean stream what it got live, less the reported replays" (
  oldest: Sample,
  later: List<Sample>,
) with scenarios {
  with_tool(() => expect_as_modeled(([oldest] + later).map(sample => sample.bytes())))
}

test "the models agree on numbered events in any order" (steps: List<Step>) with scenarios {
  with_tool(() => expect_as_modeled(captures_of(steps)))
}

test "the models agree whichever types are omitted" (
  steps: List<Step>,
  one: EventKind,
  more: List<EventKind>,
) with scenarios {
  omitted = ([one] + more).map(kind => kind.text)
  with_tool(() => expect_as_modeled(captures_of(steps), omitted))
}

// Each ID comes on both types, so an omitted event can be replayed, reused and inherited from.
test "the models agree on every order of four events, with one type omitted" with scenarios {
  events: List<Step> = [:event(1), :event(3), :typed_event(1), :typed_event(3), :piece(:inheriting)]
  with_tool(
    () => for order in 0..events.size.pow(4) {
      var steps = List.filled_by(4, at => events[order / events.size.pow(at) % events.size])
      steps.insert(2, :drop)
      expect_as_modeled(captures_of(steps), ["é"])
    }
  )
}

test "the models agree wherever a connection drops, and the next one starts over" with scenarios {
  sent = Piece.all.map(piece => piece.text).join("")
  with_tool(
    () => for size in 0..=sent.size {
      expect_as_modeled([copy sent.bytes[..size], copy sent.bytes, copy sent.bytes[size..]])
    }
  )
}

test "a clean stream can stand in for its captures in a later run" (a: Sample, b: Sample, c: Sample)
    with scenarios {
  with_tool(() => {
    for (name, sample) in [("a", a), ("b", b), ("c", c)] { write_file(name, sample.bytes()) }
    expect run_command("a b -o clean").exit_code == 0
    expect run_command("clean").stdout == read_file("clean")
    expect run_command("clean c").stdout == run_command("a b c").stdout
    expect run_command("first clean c").stdout == run_command("first a b c").stdout
    expect run_command("c clean").stdout == run_command("c a b").stdout
  })
}

test "a clean stream can stand in for its captures in a run that omits the same types" (
  a: List<Step>,
  b: List<Step>,
  c: List<Step>,
  kind: EventKind,
) with scenarios {
  omit = omit_options([kind.text])
  with_tool(() => {
    for (name, steps) in [("a", a), ("b", b), ("c", c)] {
      write_file(name, captures_of(steps).join([]))
    }

    expect run_command("{omit} b -o clean").exit_code == 0
    expect run_command("{omit} a clean c").stdout == run_command("{omit} a b c").stdout
  })
}
