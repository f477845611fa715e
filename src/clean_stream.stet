// Writes a history as server-sent events again, in one fixed spelling.
import ./capture { Block, Event, as_groups, default_kind }
import ./client { deliveries, is_stitched_from, last_id, look_alike }
import ./history { History }
import ./round_trip { group_bytes, is_writable, stream_of, stream_reads_back, with_lf }
import ./spelling { field_line, field_lines }
import ./standard { Group, groups_in, lines_in }

// An event that inherited its ID still inherits it here, or stitching this stream again could take
// it for a replay. So an ID that came without an event, on a replay or on an omitted event gets a
// block to itself wherever the next event or the next connection depends on it.
pub fn write<E>(blocks: [Block], add: fn([u8]) fails E) {
  var writer = Writer {}, text = ""
  for at, block in blocks {
    invariant writer.is_after(as_groups(blocks[..at])) and text == ""

    writer.add_block(edit text, block)
    add(text)
    text.clear()
  }

  writer.add_pending_id(edit text)
  add(text)
}

// All that `write` passes to `add`. A claim can't name a callback's calls, so its claim is here.
pub fn collected(blocks: [Block]) -> List<u8> {
  proved require every block in blocks { is_writable(block.group()) }

  // A client that reads this gets the same events, each with the type, data and ID that it had,
  // whatever it has read before.
  claim every earlier: List<Group> {
    look_alike(earlier + groups_in(lines_in(result)), earlier + as_groups(blocks))
  } by {
    cleaning_loses_nothing(earlier, as_groups(blocks))
  }

  var stream = List<u8>()
  spec var pieces = 0
  write(blocks, piece => {
    invariant 0 <= pieces <= blocks.size + 1
    invariant stream == stream_of(
      if pieces <= blocks.size {
        needed(as_groups(blocks[..pieces]))
      } else {
        cleaned(as_groups(blocks))
      }
    )

    stream.extend(piece)
    spec pieces += 1
  })

  proof cleaned_groups_are_writable(as_groups(blocks))
  proof stream_reads_back(cleaned(as_groups(blocks)))
  stream
}

// A client gets from the clean stream what it got live, less the replays and the omitted types, and
// resumes as it did.
pub proof fn clean_stream_is_faithful(stitched: History) {
  claim is_stitched_from(
    groups_in(lines_in(collected(stitched.blocks))),
    stitched.received,
    stitched.omitted(),
  )
}

pub proof fn no_omitted_type_gets_through(stitched: History) {
  claim every delivery in deliveries(groups_in(lines_in(collected(stitched.blocks)))) {
    not stitched.omitted().has(delivery.message.kind)
  }

  clean_stream_is_faithful(stitched)
}

// Until an ID has been written, a reader may have any, from a stream that it read earlier.
type Writer { written_id: Str? = none, unwritten_id: Str? = none }

// Adds nothing yet for a block that has no event.
fn Writer.add_block(edit self, edit text: Text, block: Block) {
  from block

  claim every done: List<Group> {
    if (old self).is_after(done) and old text == "" {
      @is_after(done + [block.group()])
        and stream_of(needed(done + [block.group()])) == stream_of(needed(done)) + text
    }
  }

  event = block.event else {
    if block.id is some(id) {
      @unwritten_id = if id == @written_id { none } else { id }
    }

    return
  }

  if block.id is some(id) { add_field(edit text, "id", id) } else { @add_pending_id(edit text) }
  @written_id = block.id else @unwritten_id else @written_id
  @unwritten_id = none
  add_event(edit text, event)
}

// Adds a block with just the last ID, unless a reader already has that.
fn Writer.add_pending_id(self, edit text: Text) {
  claim text
    == old text
      + if @unwritten_id is some(id) { group_bytes(Group { id, message: none }) } else { [] }

  id = @unwritten_id else return
  add_field(edit text, "id", id)
  text.add("\n")
}

fn add_event(edit text: Text, event: Event) {
  claim text == old text + group_bytes(Block { id: none, event }.group())

  if event.kind != default_kind { add_field(edit text, "event", event.kind) }
  spec start = text
  for line in event.data.split('\n') {
    invariant text + with_lf(field_lines("data", _rest.remaining()))
      == start + with_lf(field_lines("data", event.data.parts('\n')))

    add_field(edit text, "data", line)
  }

  text.add("\n")
}

// A reader drops one space after the colon, so a value's own leading spaces survive.
fn add_field(edit text: Text, name: Str, value: Str) {
  claim text == old text + field_line(name, value) + "\n"

  if value.is_empty() { text.add("{name}:\n") } else { text.add("{name}: {value}\n") }
}

spec fn Writer.is_after(self, done: [Group]) -> Bool {
  @written_id == id_set_by(needed(done))
    and (@unwritten_id else @written_id) == id_set_by(done)
    and (@unwritten_id is none or @unwritten_id != @written_id)
}

// The groups that the clean stream has.
spec fn cleaned(groups: [Group]) -> [Group] { with_id(needed(groups), id_set_by(groups)) }

// The events, each after the ID that it inherits.
spec fn needed(groups: [Group]) -> [Group] {
  last = groups.last() else return []
  before = needed(groups[..groups.size - 1])
  if last.message is none { return before }
  (if last.id is none { with_id(before, id_set_by(groups)) } else { before }) + [last]
}

spec fn with_id(groups: [Group], id: [u8]?) -> [Group] {
  if id_set_by(groups) == id { groups } else { groups + [Group { id, message: none }] }
}

// This is none if the groups leave a reader with the ID that it had.
spec fn id_set_by(groups: [Group]) -> [u8]? {
  last = try groups.last()
  last.id else id_set_by(groups[..groups.size - 1])
}

proof fn cleaning_loses_nothing(earlier: [Group], groups: [Group]) {
  claim look_alike(earlier + cleaned(groups), earlier + groups)
  claim id_set_by(cleaned(groups)) == id_set_by(groups)

  if groups.size > 0 { cleaning_loses_nothing(earlier, groups[..groups.size - 1]) }
  id_is_set_or_carried(earlier, groups)
  id_is_set_or_carried(earlier, cleaned(groups))
}

proof fn id_is_set_or_carried(earlier: [Group], groups: [Group]) {
  claim last_id(earlier + groups) == (id_set_by(groups) else last_id(earlier))

  if groups.size > 0 { id_is_set_or_carried(earlier, groups[..groups.size - 1]) }
}

proof fn cleaned_groups_are_writable(groups: [Group]) {
  require every group in groups { is_writable(group) }
  claim every group in cleaned(groups) { is_writable(group) }
  claim if id_set_by(groups) is some(id) { is_writable(Group { id, message: none }) }

  if groups.size > 0 { cleaned_groups_are_writable(groups[..groups.size - 1]) }
}
