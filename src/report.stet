// Says in words what each connection should have requested, and what it received.
import ./gaps { Check, Gap }
import ./history { Connection, FindingKind, History, Place, Repeat, Resume }
import ./names { is_suspect }

// `names` has the name of each connection's capture.
pub fn text(stitched: History, names: [Str]) -> Text {
  require names.size == stitched.connections.size

  is_omitting = not stitched.omitted_kinds.is_empty()
  var report = "", total = Tally {}
  for at, connection in stitched.connections {
    tally = Tally(connection)
    total.add(tally)
    report.add("Connection {at + 1}: {quoted(names[at])}\n")
    report.add("  Should have requested {request(connection.resume)}\n")
    report.add("  Received {tally.phrase(is_omitting)}\n")
    for finding in connection.findings {
      report.add("  Line {finding.line}: {description(finding.kind)}\n")
    }
  }

  if order_warning(names) is some(warning) { report.add(warning) }
  report.add("In all, {total.phrase(is_omitting)}\n")
  if stitched.gap_check is some(check) { report.add(gap_summary(check, total.received)) }
  report.add("The next connection should request {request(stitched.resume)}\n")
  report
}

fn order_warning(names: [Str]) -> Text? {
  for at in 1..names.size {
    if is_suspect(names[at], names[at - 1]) {
      pair = "{quoted(names[at])} comes after {quoted(names[at - 1])}"
      return "The captures may be out of order: {pair}\n"
    }
  }

  none
}

fn request(resume: Resume) -> Text {
  header = if resume.id.is_empty() {
    "no Last-Event-ID"
  } else {
    "Last-Event-ID {quoted(resume.id)}"
  }

  if resume.retry_ms is some(delay) { "{header}, after {delay} ms" } else { header }
}

// How many events were received, on one connection or on all, and how many of them were left out.
data Tally { received: Int = 0, replayed: Int = 0, omitted: Int = 0 }

fn Tally.new(connection: Connection) -> Tally {
  Tally {
    received: connection.event_count,
    replayed: connection.replay_count(),
    omitted: connection.omitted_count,
  }
}

fn Tally.add(edit self, other: Tally) {
  @received += other.received
  @replayed += other.replayed
  @omitted += other.omitted
}

fn Tally.phrase(self, is_omitting: Bool) -> Text {
  noun = if @received == 1 { "event" } else { "events" }
  kept = @received - @replayed - @omitted
  words = "{@received} {noun}: {kept} kept, {@replayed} replayed"
  if is_omitting { "{words}, {@omitted} omitted" } else { words }
}

fn description(kind: FindingKind) -> Text {
  match kind {
    :repeat(id, repeat) => repeat_finding(id, repeat)
    :gap(finding) => gap_finding(finding)
    :cut_off => "cut off before its blank line, and not delivered"
  }
}

fn repeat_finding(id: Str, repeat: Repeat) -> Text {
  original = position(repeat.original)
  match repeat.kind {
    :replay => "discarded ID {quoted(id)}, a replay of {original}"
    :reused_id => "kept ID {quoted(id)}, which was on a different event at {original}"
  }
}

fn gap_finding(finding: gaps.Finding) -> Text {
  match finding {
    :skipped(gap) => "skipped {ids_in(gap)}"
    :came_late(number) => "ID {number} came late"
    :restarted(number) => "the count starts again at {number}"
  }
}

fn gap_summary(check: Check, received: Int) -> Text {
  var summary = "", total: i128 = 0  // Ten wide gaps are too much for an Int.
  for gap in check.missing() {
    summary.add("Missing {ids_in(gap)}, skipped at {position(gap.skipped_at)}\n")
    total += gap.high - gap.low() + 1
  }

  summary.add("Events checked: {check.event_count} of {received}. IDs missing: {total}\n")
  if check.recovery_id() is some(id) {
    summary.add("To recover, request Last-Event-ID {quoted(id.spelling())}\n")
  }

  summary
}

fn position(place: Place) -> Text { "connection {place.connection}, line {place.line}" }

fn ids_in(gap: Gap) -> Text {
  if gap.low() == gap.high { "ID {gap.high}" } else { "IDs {gap.low()} to {gap.high}" }
}

// The server chooses its IDs, so one could hold codes that a terminal acts on. The result is a JSON
// string, from which the exact ID can be recovered.
fn quoted(untrusted: Str) -> Text {
  var shown = "\""
  for char in untrusted.chars {
    if char.is_unsafe_to_print() {
      shown.add(escaped(char))
      continue
    }

    if char is '"' | '\\' { shown.push('\\') }
    shown.push_char(char)
  }

  shown + "\""
}

// A JSON escape has just four digits, so a character above U+FFFF takes a surrogate pair.
fn escaped(char: Char) -> Text {
  if Int(char) <= 0xffff { return escaped_unit(Int(char)) }
  offset = Int(char) - 0x10000
  escaped_unit(0xd800 + offset / 0x400) + escaped_unit(0xdc00 + offset % 0x400)
}

fn escaped_unit(unit: Int) -> Text { `\u` + unit.hex(4) }
