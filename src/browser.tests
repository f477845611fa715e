// A slow model of a browser's EventSource, written from the WHATWG standard's words. It takes one
// character at a time, and shares no code with the program.

pub data Delivery { id: Text, has_own_id: Bool, kind: Text, data: Text }

pub data Browser { last_id: Text = "", deliveries: List<Delivery> = [] }

type Buffers { own_id: Text? = none, kind: Text = "", data: Text = "" }

pub fn Browser.receive(edit self, stream: [u8]) {
  var buffers = Buffers {}, line = "", follows_cr = false
  for at, char in stream.utf8_lossy().char_list() {
    is_skipped = (at == 0 and char == '\u{feff}') or (follows_cr and char == '\n')
    follows_cr = char == '\r'
    if is_skipped { continue }
    if char is not ('\r' | '\n') {
      line.push_char(char)
    } else if line.is_empty() {
      @dispatch(replace(edit buffers, Buffers {}))
    } else {
      buffers.process(replace(edit line, ""))
    }
  }
}

fn Buffers.process(edit self, line: Str) {
  colon = line.find(':') else line.size
  name = line[..colon]
  value = line[colon..].trim_prefix(":").trim_prefix(" ")
  if name == "event" { @kind = value }
  if name == "data" { @data.add("{value}\n") }
  if name == "id" and not value.contains("\u{0}") { @own_id = value }
}

fn Browser.dispatch(edit self, buffers: Buffers) {
  if buffers.own_id is some(id) { @last_id = id }
  if buffers.data.is_empty() { return }
  @deliveries.push(Delivery {
    id: @last_id,
    has_own_id: buffers.own_id is not none,
    kind: if buffers.kind.is_empty() { "message" } else { buffers.kind },
    data: buffers.data.trim_suffix("\n"),
  })
}

pub fn without_replays(deliveries: [Delivery]) -> List<Delivery> {
  var kept = List<Delivery>()
  for delivery in deliveries {
    if not delivery.has_own_id or delivery.id == "" or not kept.has(delivery) {
      kept.push(delivery)
    }
  }

  kept
}
