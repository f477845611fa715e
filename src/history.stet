// Joins connections into one history. It carries the last ID from each to the next, and leaves out
// the events that were replayed, and those of the types that it's told to omit.
import ./capture { Block, Capture, NumberedBlock, as_groups, groups_of }
import ./client { Delivery, deliveries, is_stitched_from, last_id, wanted, without_replays }
import ./counting { any_is_missing, counted, counts_in }
import ./gaps
import ./round_trip { is_writable }
import ./standard { Group }

// Connections and lines both count from 1.
pub data Place { connection: Int, line: Int }

// What a client brings to a connection. An empty ID means that it sends no Last-Event-ID.
pub data Resume { id: Text = "", retry_ms: Text? = none }

// An event with an ID that an earlier event had. Only a replay is discarded.
pub data Repeat { kind: RepeatKind, original: Place }
pub type RepeatKind = replay | reused_id

// Something to report about the event at a line of a capture.
pub data Finding { line: Int, kind: FindingKind }
pub type FindingKind = repeat(id: Text, Repeat) | gap(gaps.Finding) | cut_off

// What happened on one connection.
pub data Connection {
  resume: Resume,
  event_count: Int = 0,
  omitted_count: Int = 0,        // A replay isn't among these, whatever its type.
  findings: List<Finding> = [],  // in line order
}

pub fn Connection.replay_count(self) -> Int {
  @findings.count(finding => finding.kind is :repeat(_, repeat) and repeat.kind == :replay)
}

// Whether it has counted each event that `after` adds to `before` just once: as a replay, as
// omitted, or else as kept.
pub spec fn Connection.has_counted(self, before: [Group], after: [Group], omitted: [[u8]]) -> Bool {
  fresh = without_replays(deliveries(after)).size - without_replays(deliveries(before)).size
  kept = wanted(after, omitted).size - wanted(before, omitted).size
  @event_count == deliveries(after).size - deliveries(before).size
    and @replay_count() == @event_count - fresh
    and @omitted_count == fresh - kept
}

pub type History {
  // The ID of a replay or an omitted event stays here, because the events after it may inherit it.
  pub readonly blocks: List<Block> = [],
  pub readonly connections: List<Connection> = [],
  pub readonly resume: Resume = Resume {},                         // for the next connection
  pub readonly received: ProofOnly<List<Group>> = proof_only([]),  // all of it, replays included
  pub readonly gap_check: gaps.Check?,                             // only if it was asked for
  pub readonly omitted_kinds: Set<List<u8>>,
  seen: Seen = Seen {},
}
  // No event with an ID of its own is here twice.
  claim every block in @blocks {
    if is_identified(block) { @blocks.count(each => each == block) == 1 }
  }
  claim @resume.id == last_id_in(@blocks)

  // Each kept event has the ID that it had live, even if it inherited that from one that's left
  // out.
  claim is_stitched_from(as_groups(@blocks), @received, @omitted())
    and @resume.id == last_id(@received)
  claim every block in @blocks { is_writable(block.group()) }
  claim every block: Block {
    @seen.originals.has(block) == (is_identified(block) and @received.has(block.group()))
  }
  claim every block: Block {
    if is_identified(block) {
      @blocks.has(block) == (@seen.originals.has(block) and not is_named(block, @omitted()))
    }
  }

  // The gap check has seen every event that a client got live, and no other.
  claim if @gap_check is some(check) { check.delivered() == counts_in(deliveries(@received)) }

pub spec fn History.omitted(self) -> [[u8]] { @omitted_kinds.keys() }

pub fn History.new(checks_gaps: Bool = false, omitted_kinds: [List<u8>] = []) -> History {
  claim result.blocks == [] and result.connections == [] and result.received == []
  claim (result.gap_check is not none) == checks_gaps
  claim every kind: List<u8> { result.omitted().has(kind) == omitted_kinds.has(kind) }

  History {
    gap_check: if checks_gaps { gaps.Check() } else { none },
    omitted_kinds: Set.of(omitted_kinds),
  }
}

pub fn History.add_connection(edit self, capture: Capture) {
  proved require every numbered in capture.blocks { is_writable(numbered.block.group()) }
  claim @received == old @received + groups_of(capture.blocks)
  claim @blocks == stitched(old @blocks, capture.blocks, @omitted())
  claim (@gap_check is none) == (old @gap_check is none)
  claim @omitted() == (old self).omitted()

  // Unless its type was named, nothing that was received is missing, and what inherits its ID is
  // kept every time it comes.
  claim every numbered in capture.blocks {
    is_named(numbered.block, @omitted()) or @blocks.has(numbered.block)
  }

  claim inheriting(@blocks)
    == inheriting(old @blocks) + inheriting(unnamed(capture.blocks, @omitted()))

  claim @connections.last() is some(added)
    and @connections == old @connections + [added]
    and added.has_counted(old @received, @received, @omitted())

  // This connection was to request the last ID before it, and the next is to request the last in
  // it.
  claim @connections.map(each => each.resume.id)
    == (old @connections).map(each => each.resume.id) + [last_id_in(old @blocks)]
  claim @resume.id == last_id_in(old @blocks + capture.blocks.map(numbered => numbered.block))

  var connection = Connection { resume: @resume }

  for at, numbered in capture.blocks {
    invariant @blocks == stitched(old @blocks, capture.blocks[..at], @omitted())
    invariant @received == old @received + groups_of(capture.blocks[..at])
    invariant @connections == old @connections
    invariant (@gap_check is none) == (old @gap_check is none)
    invariant @omitted() == (old self).omitted()
    invariant connection.resume == old @resume
    invariant connection.has_counted(old @received, @received, @omitted())
    invariant every done in capture.blocks[..at] {
      is_named(done.block, @omitted()) or @blocks.has(done.block)
    }

    invariant inheriting(@blocks)
      == inheriting(old @blocks) + inheriting(unnamed(capture.blocks[..at], @omitted()))
    invariant @resume.id == last_id_in(old @blocks + capture.blocks[..at].map(done => done.block))

    place = Place { connection: @connections.size + 1, line: numbered.first_line }
    @add_block(numbered.block, place, edit connection)
  }

  if capture.cut_off_line is some(line) { connection.note(line, :cut_off) }
  if capture.retry_ms is not none { @resume.retry_ms = capture.retry_ms }
  @connections.push(connection)
}

pub fn History.has_missing_ids(self) -> Bool {
  claim result == @was_found_lacking()

  @gap_check is some(check) and not check.missing().is_empty()
}

pub spec fn History.was_found_lacking(self) -> Bool {
  @gap_check is not none and any_is_missing(counts_in(deliveries(@received)))
}

fn History.add_block(edit self, block: Block, place: Place, edit connection: Connection) {
  proved require is_writable(block.group())
  claim @received == old @received + [block.group()]
  claim @blocks == old @blocks + as_kept(old @blocks, block, @omitted())
  claim connection.replay_count()
    == (old connection).replay_count() + if is_replay(old @received, block) { 1 } else { 0 }
  claim connection.event_count - (old connection).event_count
    == deliveries(@received).size - deliveries(old @received).size
  claim every start: List<Group> {
    if (old connection).has_counted(start, old @received, @omitted()) {
      connection.has_counted(start, @received, @omitted())
    }
  }

  claim connection.resume == (old connection).resume
  claim @omitted() == (old self).omitted()
  claim @connections == old @connections
  claim (@gap_check is none) == (old @gap_check is none)

  proof replay_was_delivered(@received, block)
  proof keeping_what_is_wanted(@blocks, @received, block, @omitted())
  proof counting_one_more(@received, block)
  @received = proof_only(@received + [block.group()])

  repeat = @seen.add(block, place)
  fate = fate_of(block, repeat, @omitted_kinds)
  prove (fate == :replayed) == is_replay(old @received, block)
  connection.record(block, place.line, fate, repeat)
  if edit @gap_check is some(check) and checked_id(block) is some(checked) {
    finding = check.add(checked, place, is_replay: fate == :replayed)
    if finding is some(found) { connection.note(place.line, :gap(found)) }
  }

  if block.id is some(id) { @resume.id = id }
  if fate == :kept {
    @blocks.push(block)
  } else if block.id is some(id) {
    @blocks.push(Block { id, event: none })
  }
}

// What becomes of a block. One that has no event is always kept.
type Fate = kept | replayed | omitted

fn fate_of(block: Block, repeat: Repeat?, omitted_kinds: Set<List<u8>>) -> Fate {
  if repeat?.kind is some(:replay) { return :replayed }
  if block.event is some(event) and omitted_kinds.has(event.kind.bytes) { :omitted } else { :kept }
}

// An omitted event is only counted, even if it reuses an ID.
fn Connection.record(edit self, block: Block, line: Int, fate: Fate, repeat: Repeat?) {
  proved require if fate == :replayed { block.id is not none }
  proved require (fate == :replayed) == (repeat?.kind is some(:replay))
  claim @replay_count() == (old self).replay_count() + if fate == :replayed { 1 } else { 0 }

  if block.event is not none { @event_count += 1 }
  if fate == :omitted {
    @omitted_count += 1
  } else if repeat is some(found) and block.id is some(id) {
    @note(line, :repeat(id, found))
  }
}

fn Connection.note(edit self, line: Int, take kind: FindingKind) {
  @findings.push(Finding { line, kind })
}

// Where each event with an ID of its own first came, and where each such ID did. An omitted event
// is here too, since it may be replayed, or its ID reused.
type Seen { originals: Map<Block, Place> = Map(), first_uses: Map<Text, Place> = Map() }

// Remembers a block's event, and returns what it repeats, if anything.
fn Seen.add(edit self, block: Block, place: Place) -> Repeat? {
  id = try event_id(block)
  if @originals.get(block) is some(original) { return Repeat { kind: :replay, original } }

  @originals[block] = place
  if @first_uses.get(id) is some(original) { return Repeat { kind: :reused_id, original } }

  @first_uses[id] = place
  none
}

// Returns the ID by which a block's event can be known again. An inherited or empty one won't do.
fn event_id(block: Block) -> Str? {
  if block.event is not none and block.id is some(id) and not id.is_empty() { id } else { none }
}

fn checked_id(block: Block) -> gaps.Id? { gaps.Id.parse(try event_id(block)) }

spec fn is_identified(block: Block) -> Bool {
  block.event is not none and block.id is not none and block.id != ""
}

// This goes by what was received, because the counts and the gap check have to know a replay even
// if its original was omitted.
spec fn is_replay(live: [Group], block: Block) -> Bool {
  is_identified(block) and live.has(block.group())
}

spec fn is_named(block: Block, omitted: [[u8]]) -> Bool {
  block.event is some(event) and omitted.has(event.kind.bytes)
}

// What a block adds to those that were kept `earlier`. Unlike `is_replay`, this needs no more than
// those to know a replay. The only replays that they can't show are of omitted events, and those
// have an omitted type too, so they're left out either way.
spec fn as_kept(earlier: [Block], block: Block, omitted: [[u8]]) -> [Block] {
  is_left_out = is_named(block, omitted) or (is_identified(block) and earlier.has(block))
  if not is_left_out { return [block] }
  if block.id is none { [] } else { [Block { id: block.id, event: none }] }
}

spec fn stitched(earlier: [Block], received: [NumberedBlock], omitted: [[u8]]) -> [Block] {
  last = received.last() else return earlier
  before = stitched(earlier, received[..received.size - 1], omitted)
  before + as_kept(before, last.block, omitted)
}

spec fn unnamed(received: [NumberedBlock], omitted: [[u8]]) -> [Block] {
  received.map(numbered => numbered.block).filter(block => not is_named(block, omitted))
}

spec fn inheriting(blocks: [Block]) -> [Block] { blocks.filter(block => block.id is none) }

spec fn last_id_in(blocks: [Block]) -> Text {
  last = blocks.last() else return ""
  last.id else last_id_in(blocks[..blocks.size - 1])
}

proof fn keeping_what_is_wanted(kept: [Block], live: [Group], block: Block, omitted: [[u8]]) {
  require is_stitched_from(as_groups(kept), live, omitted)
  require if is_identified(block) and not is_named(block, omitted) {
    kept.has(block) == live.has(block.group())
  }

  claim is_stitched_from(
    as_groups(kept + as_kept(kept, block, omitted)),
    live + [block.group()],
    omitted,
  )

  replay_was_delivered(live, block)
}

proof fn counting_one_more(live: [Group], block: Block) {
  claim counts_in(deliveries(live + [block.group()]))
    == if checked_id(block) is some(id) {
      counted(counts_in(deliveries(live)), id, is_replay(live, block))
    } else {
      counts_in(deliveries(live))
    }

  replay_was_delivered(live, block)
}

proof fn replay_was_delivered(live: [Group], block: Block) {
  claim if block.id is some(id) and block.group().message is some(message) {
    live.has(block.group()) == deliveries(live).has(Delivery { id, has_own_id: true, message })
  }

  if live.size > 0 { replay_was_delivered(live[..live.size - 1], block) }
}
