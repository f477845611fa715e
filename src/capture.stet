// Decodes the bytes of one connection, as the WHATWG HTML standard's "Server-sent events" does.
// Nothing here depends on earlier connections: inheriting an ID is the history's job.
import ./line_endings { SentLine, has_no_ending, is_legal, lines_of, lines_read_back, wire_bytes }
import ./round_trip { is_writable, what_is_read_is_writable }
import ./spelling { Fields }
import ./standard { Group, Message, accepted_value, group_of, groups_in, kind_of, lines_in, values }

pub const default_kind = "message"

// `kind` is what the standard calls the event's type.
pub data Event { kind: Text = default_kind, data: Text }

// What a group of lines says, once its blank line has come. A block with no `id` line inherits the
// previous ID, and an empty ID clears it. One with no `data` line has no event, but still sets the
// ID.
pub data Block { id: Text?, event: Event? }

pub data NumberedBlock { first_line: Int, block: Block }

pub data Capture {
  blocks: List<NumberedBlock>,
  cut_off_line: Int?,  // Where the block begins that never got its blank line.
  retry_ms: Text?,     // This stays as digits, because the standard puts no limit on it.
}

type Line = event(Text) | data(Text) | id(Text) | retry(Text) | comment | ignored

pub fn decode(bytes: [u8]) -> Capture {
  claim groups_of(result.blocks) == groups_in(lines_in(bytes))
  claim result.retry_ms == values(lines_in(bytes), "retry").last()
  claim every numbered in result.blocks { is_writable(numbered.block.group()) } by {
    what_is_read_is_writable(bytes)
  }

  lines = line_endings.split(without_byte_order_mark(bytes))
  finished = count_through_last_blank(lines.complete)
  unfinished = lines.complete[finished..] + [lines.fragment]
  proof standard.only_a_blank_line_dispatches(
    lines.complete[..finished],
    lines.complete[finished..],
  )
  Capture {
    blocks: parse_blocks(lines.complete[..finished]),
    cut_off_line: unfinished.find_where(may_be_part_of_event).map(at => finished + at + 1),
    retry_ms: last_retry(lines.complete),
  }
}

fn without_byte_order_mark(bytes: [u8]) -> [u8] { bytes.strip_prefix("\u{feff}") else bytes }

fn count_through_last_blank(lines: [[u8]]) -> Int {
  if lines.find_last_where(line => line.is_empty()) is some(at) { at + 1 } else { 0 }
}

// Leaves out the blocks that say nothing, such as the comments that keep a connection alive.
fn parse_blocks(lines: [[u8]]) -> List<NumberedBlock> {
  claim groups_of(result) == groups_in(lines)

  var blocks = List<NumberedBlock>(), start = 0
  for at, line in lines {
    invariant 0 <= start <= at and lines[start..at] == standard.unfinished(lines[..at])

    // Each group that has had its blank line is here, in order.
    invariant groups_of(blocks) == groups_in(lines[..at])

    if not line.is_empty() { continue }
    block = parse_block(lines[start..at])
    if block.id is not none or block.event is not none {
      blocks.push(NumberedBlock { first_line: start + 1, block })
    }

    start = at + 1
  }

  blocks
}

fn parse_block(lines: [[u8]]) -> Block {
  claim result.group() == group_of(lines)

  var id: Text? = none, kind: Text = default_kind, data_lines = List<Text>()
  for at, line in lines {
    invariant id == values(lines[..at], "id").last() and kind == kind_of(lines[..at])
    invariant data_lines == values(lines[..at], "data")

    match parse_line(line) {
      :event(value) => kind = if value.is_empty() { default_kind } else { value }
      :data(value) => data_lines.push(value)
      :id(value) => id = value
      :retry(_) | :comment | :ignored => {}
    }
  }

  if data_lines.is_empty() { return Block { id, event: none } }
  Block { id, event: Event { kind, data: data_lines.join("\n") } }
}

fn parse_line(line: [u8]) -> Line {
  claim accepted_value(line, "event") == if result is :event(value) { value.bytes } else { none }
  claim accepted_value(line, "data") == if result is :data(value) { value.bytes } else { none }
  claim accepted_value(line, "id") == if result is :id(value) { value.bytes } else { none }
  claim accepted_value(line, "retry") == if result is :retry(value) { value.bytes } else { none }

  (name, after_colon) = line.cut(':')
  padded = after_colon else ""
  value = padded.strip_prefix(" ") else padded
  match name {
    "" => :comment
    "event" => :event(value.utf8_lossy())
    "data" => :data(value.utf8_lossy())
    "id" if not value.has(0) => :id(value.utf8_lossy())
    "retry" if is_number(value) => :retry(value.utf8_lossy())
    else => :ignored
  }
}

fn is_number(value: [u8]) -> Bool { not value.is_empty() and value.all(byte => byte.is_digit()) }

// A line that's ignored counts, since it may be the start of a name, such as "da".
fn may_be_part_of_event(line: [u8]) -> Bool {
  not line.is_empty() and parse_line(line) is not (:comment | :retry(_))
}

// Unlike the other fields, `retry` takes effect as soon as its own line ends.
fn last_retry(lines: [[u8]]) -> Text? {
  claim result == values(lines, "retry").last()

  for line in reverse lines {
    if parse_line(line) is :retry(digits) { return digits }
  }

  none
}

// A block in the standard's terms.
pub spec fn Block.group(self) -> Group {
  event = @event else return Group { id: @id, message: none }
  Group { id: @id, message: Message { kind: event.kind, data: event.data } }
}

pub spec fn as_groups(blocks: [Block]) -> [Group] { blocks.map(block => block.group()) }

pub spec fn groups_of(blocks: [NumberedBlock]) -> [Group] {
  blocks.map(numbered => numbered.block.group())
}

// Whether a capture holds these lines, and then a fragment of one more, which may be empty.
pub spec fn holds(bytes: [u8], sent: [SentLine], fragment: [u8]) -> Bool {
  is_legal(sent)
    and has_no_ending(fragment)
    and (bytes.strip_prefix("\u{feff}") else bytes) == wire_bytes(sent) + fragment
}

// An event that gets its blank line is delivered in its place, with the ID, type and data lines
// that were sent, whatever comes before and after it. If it has no `id` line, it's decoded with no
// ID.
pub proof fn finished_event_is_delivered(
  bytes: [u8],
  sent: [SentLine],
  fragment: [u8],
  earlier: [[u8]],
  fields: Fields,
  later: [[u8]],
) {
  require holds(bytes, sent, fragment)
  require sent.map(line => line.text[..]) == earlier + fields.lines() + [[]] + later
  require earlier.size == 0 or earlier[earlier.size - 1].size == 0
  require fields.are_valid(), fields.data_lines.size > 0
  claim decode(bytes).blocks.get(groups_in(earlier).size) is some(numbered)
    and numbered.block.id == fields.id
    and numbered.block.event is some(event)
    and event.kind == (fields.kind else "message")
    and event.data == fields.data_lines.join("\n")

  lines_read_back(sent, fragment)
  spelling.fields_read_back(earlier, fields)
  standard.groups_are_independent(earlier + fields.lines() + [[]], later)
}

// Two captures of the same lines decode alike, whichever ending each line has. That includes the
// line numbers, the retry delay and the cut-off line.
pub proof fn endings_never_matter(
  a: [u8],
  b: [u8],
  in_a: [SentLine],
  in_b: [SentLine],
  fragment: [u8],
) {
  require holds(a, in_a, fragment), holds(b, in_b, fragment)
  require in_a.map(line => line.text[..]) == in_b.map(line => line.text[..])
  claim decode(a) == decode(b)

  lines_read_back(in_a, fragment)
  lines_read_back(in_b, fragment)
}

// Until another blank line has come, nothing more that a connection sends gives an event or an ID.
pub proof fn cut_off_event_is_never_delivered(
  before: [u8],
  after: [u8],
  sent: [SentLine],
  more: [SentLine],
  fragment: [u8],
) {
  require holds(before, sent, []), holds(after, sent + more, fragment)
  require every line in more { line.text.size > 0 }
  claim decode(after).blocks == decode(before).blocks

  lines_read_back(sent, [])
  lines_read_back(sent + more, fragment)
}
