// Writes a history as server-sent events again, in one fixed spelling.
import ./capture { Block, Event, default_kind }

// An event that inherited its ID still inherits it here, or stitching this stream again could take
// it for a replay. So an ID that came without an event, or on a replay, gets a block to itself
// wherever the next event or the next connection depends on it.
pub fn write<E>(blocks: [Block], add: fn([u8]) fails E) {
  var written_id: Str = "", unwritten_id: Str? = none
  for block in blocks {
    event = block.event else {
      if block.id is some(id) {
        unwritten_id = if id == written_id { none } else { id }
      }

      continue
    }

    if block.id is some(id) {
      add(field("id", id))
      written_id = id
    } else if unwritten_id is some(id) {
      add(id_block(id))
      written_id = id
    }

    unwritten_id = none
    add(event_lines(event))
  }

  if unwritten_id is some(id) { add(id_block(id)) }
}

fn id_block(id: Str) -> Text { field("id", id) + "\n" }

fn event_lines(event: Event) -> Text {
  var lines = if event.kind == default_kind { "" } else { field("event", event.kind) }
  for line in event.data.split('\n') { lines.add(field("data", line)) }
  lines + "\n"
}

// A reader drops one space after the colon, so a value's own leading spaces survive.
fn field(name: Str, value: Str) -> Text {
  if value.is_empty() { "{name}:\n" } else { "{name}: {value}\n" }
}
