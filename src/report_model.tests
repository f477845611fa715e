// A slow model of the report, which works from what the model browser saw. It shares no code with
// the program. It names each capture by its position, and doesn't escape IDs.
import ./browser { Browser, Delivery, without_replays }
import ./gaps_model { GapModel }

data Sighting { delivery: Delivery, connection: Int, line: Int }

pub fn expected_report(captures: [List<u8>], checks_gaps: Bool = false) -> Text {
  var live = Browser {}, seen = List<Sighting>(), gaps = GapModel(), report = ""
  for at, bytes in captures {
    report.add("Connection {at + 1}: \"{at}\"\n  Should have requested {request(live)}\n")
    kept_before = without_replays(live.deliveries).size
    visit = live.receive(bytes)
    kept = without_replays(live.deliveries).size - kept_before
    report.add("  Received {counts(visit.events.size, kept)}\n")
    for (line, delivery) in visit.events {
      if not delivery.has_own_id or delivery.id == "" { continue }
      if finding(seen, delivery) is some(words) { report.add("  Line {line}: {words}\n") }
      is_replay = seen.any(earlier => earlier.delivery == delivery)
      sighting = Sighting { delivery, connection: at + 1, line }
      if checks_gaps and gaps.see(delivery, is_replay, place(sighting)) is some(words) {
        report.add("  Line {line}: {words}\n")
      }

      seen.push(sighting)
    }

    if visit.cut_off_line is some(line) {
      report.add("  Line {line}: cut off before its blank line, and not delivered\n")
    }
  }

  report.add("In all, {counts(live.deliveries.size, without_replays(live.deliveries).size)}\n")
  if checks_gaps { report.add(gaps.summary(live.deliveries.size)) }
  report + "The next connection should request {request(live)}\n"
}

fn request(browser: Browser) -> Text {
  var words = "no Last-Event-ID"
  if browser.last_id != "" { words = "Last-Event-ID \"{browser.last_id}\"" }
  if browser.retry_ms is some(delay) { words.add(", after {delay} ms") }
  words
}

fn counts(received: Int, kept: Int) -> Text {
  events = if received == 1 { "1 event" } else { "{received} events" }
  "{events}: {kept} kept, {received - kept} replayed"
}

fn finding(seen: [Sighting], delivery: Delivery) -> Text? {
  if seen.first_where(earlier => earlier.delivery == delivery) is some(original) {
    return "discarded ID \"{delivery.id}\", a replay of {place(original)}"
  }

  first_use = try seen.first_where(earlier => earlier.delivery.id == delivery.id)
  "kept ID \"{delivery.id}\", which was on a different event at {place(first_use)}"
}

fn place(sighting: Sighting) -> Text { "connection {sighting.connection}, line {sighting.line}" }
