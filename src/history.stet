// Joins connections into one history. It carries the last ID from each to the next, and leaves out
// the events that were replayed.
import ./capture { Block, Capture, NumberedBlock }

// Connections and lines both count from 1.
pub data Place { connection: Int, line: Int }

// What a client brings to a connection. An empty ID means that it sends no Last-Event-ID.
pub data Resume { id: Text = "", retry_ms: Text? = none }

// An event with an ID that an earlier event had. Only a replay is discarded.
pub data Repeat { kind: RepeatKind, id: Text, line: Int, original: Place }
pub type RepeatKind = replay | reused_id

// What happened on one connection.
pub data Connection { resume: Resume, event_count: Int, repeats: List<Repeat>, cut_off_line: Int? }

pub type History {
  // A replay stays here without its event, because the events after it may inherit its ID.
  pub readonly blocks: List<Block> = [],
  pub readonly connections: List<Connection> = [],
  pub readonly resume: Resume = Resume {},  // for the next connection
  originals: Map<Block, Place> = Map(),
  first_uses: Map<Text, Place> = Map(),
}

pub fn History.new() -> History { History {} }

pub fn History.add_connection(edit self, capture: Capture) {
  resume = copy @resume
  var repeats = List<Repeat>()
  for numbered in capture.blocks {
    place = Place { connection: @connections.size + 1, line: numbered.first_line }
    if @add_block(numbered.block, place) is some(repeat) { repeats.push(repeat) }
  }

  if capture.retry_ms is not none { @resume.retry_ms = capture.retry_ms }
  @connections.push(Connection {
    resume,
    event_count: capture.blocks.count(numbered => numbered.block.event is not none),
    repeats,
    cut_off_line: capture.cut_off_line,
  })
}

fn History.add_block(edit self, block: Block, place: Place) -> Repeat? {
  if block.id is some(id) { @resume.id = id }
  id = event_id(block) else {
    @blocks.push(block)
    return none
  }

  if @originals.get(block) is some(original) {
    @blocks.push(Block { id, event: none })
    return Repeat { kind: :replay, id, line: place.line, original }
  }

  @blocks.push(block)
  @originals[block] = place
  if @first_uses.get(id) is some(original) {
    return Repeat { kind: :reused_id, id, line: place.line, original }
  }

  @first_uses[id] = place
  none
}

// Returns the ID by which a block's event can be known again. An inherited or empty one won't do.
fn event_id(block: Block) -> Str? {
  if block.event is not none and block.id is some(id) and not id.is_empty() { id } else { none }
}
