// Finds the events that never arrived, for a server that numbers its events one by one.
import sorted { SortedMap }
import ./history { Place }

const max_digits = 18

type Number = Int where 0 <= it < 1_000_000_000_000_000_000

// An ID that's all digits. Its width includes any leading zeros, so it can be spelled as it came.
pub data Id { number: Number, width: Int }

pub fn Id.parse(text: Str) -> Id? {
  if text.size > max_digits { return none }
  Id { number: try text.parse_digits(10), width: text.size }
}

pub fn Id.spelling(self) -> Text { @number.zero_pad(@width) }

// An unbroken range of missing numbers. It runs from just above the ID `below` through `high`.
pub data Gap { below: Id, high: Number, skipped_at: Place }

pub fn Gap.low(self) -> Int { @below.number + 1 }

pub type Finding = skipped(Gap) | came_late(Number) | restarted(Number)

// The numbers that a server has sent since it last restarted.
pub type Count {
  highest: Id,
  gaps: SortedMap<Int, Gap> = SortedMap.new(),  // by each one's `high`
}

// Returns what's still missing, lowest first.
pub fn Count.missing(self) -> List<Gap> { @gaps.values() }

// Returns the gap that this leaves, if any. A number that comes again keeps its first spelling.
fn Count.advance(edit self, id: Id, place: Place) -> Gap? {
  if id.number <= @highest.number { return none }
  below = replace(edit @highest, id)
  if id.number == below.number + 1 { return none }
  gap = Gap { below, high: id.number - 1, skipped_at: place }
  _ = @gaps.put(gap.high, gap)
  gap
}

// Returns false if the number wasn't missing.
fn Count.fill(edit self, id: Id) -> Bool {
  gap = @gap_around(id.number) else return false
  if id.number < gap.high {
    _ = @gaps.put(gap.high, Gap { ..gap, below: id })
  } else {
    _ = @gaps.remove(gap.high)
  }

  if gap.low() < id.number {
    _ = @gaps.put(id.number - 1, Gap { ..gap, high: id.number - 1 })
  }

  true
}

fn Count.gap_around(self, number: Int) -> Gap? {
  entry = try @gaps.iter().at_least(number).first()
  if entry.value.low() <= number { entry.value } else { none }
}

pub type Check {
  pub readonly counts: List<Count> = [],  // oldest first
  pub readonly event_count: Int = 0,
}

pub fn Check.new() -> Check { Check {} }

pub fn Check.add(edit self, id: Id, place: Place, is_replay: Bool) -> Finding? {
  @event_count += 1
  if @counts.is_empty() {
    @counts.push(Count { highest: id })
    return none
  }

  edit count = @counts[@counts.size - 1]
  if id.number >= count.highest.number { return :skipped(try count.advance(id, place)) }
  if count.fill(id) { return :came_late(id.number) }
  if is_replay { return none }
  @counts.push(Count { highest: id })
  :restarted(id.number)
}

// Returns what's still missing, oldest count first, and then lowest first.
pub fn Check.missing(self) -> List<Gap> { @counts.flat_map(count => count.missing()) }

// Returns the ID to request, so that the server resends all that the last count is missing.
pub fn Check.recovery_id(self) -> Id? {
  count = try @counts.last()
  count.gaps.first()?.value.below
}
