// A slow model of a browser's EventSource, written from the WHATWG standard's words. It takes one
// character at a time, and shares no code with the program.

pub data Delivery { id: Text, has_own_id: Bool, kind: Text, data: Text }

pub data Browser { last_id: Text = "", retry_ms: Text? = none, deliveries: List<Delivery> = [] }

// What one connection brought, with the number of the line at which each event's group began.
pub data Visit { events: List<(Int, Delivery)> = [], cut_off_line: Int? = none }

type Buffers {
  first_line: Int,
  first_event_line: Int? = none,  // the first that's neither a comment nor a retry delay
  own_id: Text? = none,
  kind: Text = "",
  data: Text = "",
}

pub fn Browser.receive(edit self, stream: [u8]) -> Visit {
  var buffers = Buffers { first_line: 1 }, line = "", line_number = 1, follows_cr = false
  var visit = Visit {}
  for at, char in stream.utf8_lossy().char_list() {
    is_skipped = (at == 0 and char == '\u{feff}') or (follows_cr and char == '\n')
    follows_cr = char == '\r'
    if is_skipped { continue }
    if char is not ('\r' | '\n') {
      line.push_char(char)
      continue
    }

    if line.is_empty() {
      if @dispatch(buffers) is some(delivery) { visit.events.push((buffers.first_line, delivery)) }
      buffers = Buffers { first_line: line_number + 1 }
    } else if buffers.process(replace(edit line, ""), line_number) is some(delay) {
      @retry_ms = delay
    }

    line_number += 1
  }

  // An unfinished line has no effect, but it may be where the lost event began.
  if not line.is_empty() { _ = buffers.process(line, line_number) }
  visit.cut_off_line = buffers.first_event_line
  visit
}

// Returns the retry delay, if the line gives one.
fn Buffers.process(edit self, line: Str, line_number: Int) -> Text? {
  if line.starts_with(":") { return none }
  colon = line.find(':') else line.size
  name = line[..colon]
  value = line[colon..].trim_prefix(":").trim_prefix(" ")
  if name == "retry" and value != "" and value.char_list().all(char => char is '0'..='9') {
    return value
  }

  if @first_event_line is none { @first_event_line = line_number }
  if name == "event" { @kind = value }
  if name == "data" { @data.add("{value}\n") }
  if name == "id" and not value.contains("\u{0}") { @own_id = value }
  none
}

fn Browser.dispatch(edit self, buffers: Buffers) -> Delivery? {
  if buffers.own_id is some(id) { @last_id = id }
  if buffers.data.is_empty() { return none }
  delivery = Delivery {
    id: @last_id,
    has_own_id: buffers.own_id is not none,
    kind: if buffers.kind.is_empty() { "message" } else { buffers.kind },
    data: buffers.data.trim_suffix("\n"),
  }

  @deliveries.push(delivery)
  delivery
}

pub fn without_replays(deliveries: [Delivery]) -> List<Delivery> {
  var kept = List<Delivery>()
  for delivery in deliveries {
    if not delivery.has_own_id or delivery.id == "" or not kept.has(delivery) {
      kept.push(delivery)
    }
  }

  kept
}

pub fn without_kinds(deliveries: [Delivery], kinds: [Str]) -> List<Delivery> {
  deliveries.filter(delivery => not kinds.has(delivery.kind))
}
