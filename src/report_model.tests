// A slow model of the report, which works from what the model browser saw. It shares no code with
// the program. It doesn't escape IDs or names.
import ./browser { Browser, Delivery, without_kinds, without_replays }
import ./gaps_model { GapModel }
import ./names_model { is_suspect }

data Sighting { delivery: Delivery, connection: Int, line: Int }

pub fn expected_report(
  names: [Str],
  captures: [List<u8>],
  checks_gaps: Bool = false,
  omitted: [Str] = [],
) -> Text {
  var live = Browser {}, seen = List<Sighting>(), gaps = GapModel(), report = ""
  for at, bytes in captures {
    report.add("Connection {at + 1}: \"{names[at]}\"\n  Should have requested {request(live)}\n")
    before = live.deliveries
    visit = live.receive(bytes)
    report.add("  Received {counts(before, live.deliveries, omitted)}\n")
    for (line, delivery) in visit.events {
      if not delivery.has_own_id or delivery.id == "" { continue }
      if finding(seen, delivery, omitted) is some(words) { report.add("  Line {line}: {words}\n") }
      is_replay = seen.any(earlier => earlier.delivery == delivery)
      sighting = Sighting { delivery, connection: at + 1, line }
      if checks_gaps and gaps.see(delivery, is_replay, place(sighting)) is some(words) {
        report.add("  Line {line}: {words}\n")
      }

      seen.push(sighting)
    }

    if visit.cut_off_line is some(line) {
      report.add("  Line {line}: cut off before its blank line, and not delivered\n")
    }
  }

  for at in 1..names.size {
    if is_suspect(names[at], names[at - 1]) {
      report.add("The captures may be out of order: ")
      report.add("\"{names[at]}\" comes after \"{names[at - 1]}\"\n")
      break
    }
  }

  report.add("In all, {counts([], live.deliveries, omitted)}\n")
  if checks_gaps { report.add(gaps.summary(live.deliveries.size)) }
  report + "The next connection should request {request(live)}\n"
}

fn request(browser: Browser) -> Text {
  var words = "no Last-Event-ID"
  if browser.last_id != "" { words = "Last-Event-ID \"{browser.last_id}\"" }
  if browser.retry_ms is some(delay) { words.add(", after {delay} ms") }
  words
}

// Counts the events that come after `earlier` in `all`.
fn counts(earlier: [Delivery], all: [Delivery], omitted: [Str]) -> Text {
  received = all.size - earlier.size
  fresh = copy without_replays(all)[without_replays(earlier).size..]
  kept = without_kinds(fresh, omitted).size
  events = if received == 1 { "1 event" } else { "{received} events" }
  third = if omitted.is_empty() { "" } else { ", {fresh.size - kept} omitted" }
  "{events}: {kept} kept, {received - fresh.size} replayed{third}"
}

fn finding(seen: [Sighting], delivery: Delivery, omitted: [Str]) -> Text? {
  if seen.first_where(earlier => earlier.delivery == delivery) is some(original) {
    return "discarded ID \"{delivery.id}\", a replay of {place(original)}"
  }

  if omitted.has(delivery.kind) { return none }
  first_use = try seen.first_where(earlier => earlier.delivery.id == delivery.id)
  "kept ID \"{delivery.id}\", which was on a different event at {place(first_use)}"
}

fn place(sighting: Sighting) -> Text { "connection {sighting.connection}, line {sighting.line}" }
