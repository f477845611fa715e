// Finds the events that never arrived, for a server that numbers its events one by one.
import sorted { SortedMap }
import ./counting {
  any_is_missing, counted, goes_above, has_number, is_first_spelling, is_missing, is_numbered,
}
import ./history { Place }

const max_digits = 18

type Number = Int where 0 <= it < 1_000_000_000_000_000_000

// An ID that's all digits. Its width includes any leading zeros, so it can be spelled as it came.
pub data Id { number: Number, width: Int }

pub fn Id.parse(text: Str) -> Id? {
  claim (result is not none) == is_numbered(text)
  claim if result is some(id) {
    id.number == value_of_digits(text, 10) and id.width == text.size
  }

  if text.size > max_digits { return none }
  Id { number: try text.parse_digits(10), width: text.size }
}

pub fn Id.spelling(self) -> Text { @number.zero_pad(@width) }

// An unbroken range of missing numbers. It runs from just above the ID `below` through `high`.
pub data Gap { below: Id, high: Number, skipped_at: Place }

pub fn Gap.low(self) -> Int { @below.number + 1 }

pub spec fn Gap.holds(self, number: Int) -> Bool { @below.number < number <= @high }

// Whether a gap has a number in it, and a delivered one at each end.
pub spec fn Gap.is_bounded_in(self, count: [Id]) -> Bool {
  count.size > 0
    and count[0].number <= @below.number < @high
    and has_number(count, @below.number)
    and is_first_spelling(count, @below)
    and has_number(count, @high + 1)
}

pub type Finding = skipped(Gap) | came_late(Number) | restarted(Number)

// The numbers that a server has sent since it last restarted.
pub type Count {
  highest: Id,
  gaps: SortedMap<Int, Gap> = SortedMap.new(),  // by each one's `high`
  pub readonly delivered: ProofOnly<List<Id>>,
}
  claim @gaps.is_valid()
  claim has_number(@delivered, @highest.number) and not goes_above(@delivered, @highest.number)
  claim is_first_spelling(@delivered, @highest)
  claim every entry in @gaps.entries() {
    entry.key == entry.value.high and entry.value.is_bounded_in(@delivered)
  }

  // A number that's missing is in exactly one gap, and no other number is in any.
  claim every number: Int {
    @gaps.entries().count(entry => entry.value.holds(number))
      == if is_missing(@delivered, number) { 1 } else { 0 }
  }

fn Count.new(first: Id) -> Count { Count { highest: first, delivered: proof_only([first]) } }

// Returns what's still missing, lowest first.
pub fn Count.missing(self) -> List<Gap> {
  claim every number: Int {
    result.count(gap => gap.holds(number)) == if is_missing(@delivered, number) { 1 } else { 0 }
  }

  claim every gap in result { gap.is_bounded_in(@delivered) }
  claim result.is_empty() == not any number: Int { is_missing(@delivered, number) }

  prove if @gaps.entries().first() is some(lowest) { is_missing(@delivered, lowest.value.high) }
  @gaps.values()
}

// Returns the gap that this leaves, if any. A number that comes again keeps its first spelling.
fn Count.advance(edit self, id: Id, place: Place) -> Gap? {
  proved require id.number >= @highest.number
  claim @delivered == old @delivered + [id]

  @delivered = proof_only(@delivered + [id])
  if id.number == @highest.number { return none }
  below = replace(edit @highest, id)
  if id.number == below.number + 1 { return none }
  gap = Gap { below, high: id.number - 1, skipped_at: place }
  _ = @gaps.put(gap.high, gap)
  gap
}

// Returns false if the number wasn't missing.
fn Count.fill(edit self, id: Id) -> Bool {
  claim result == is_missing(old @delivered, id.number)
  claim @delivered == if result { old @delivered + [id] } else { old @delivered }

  gap = @gap_around(id.number) else return false
  @delivered = proof_only(@delivered + [id])
  if id.number < gap.high {
    _ = @gaps.put(gap.high, Gap { ..gap, below: id })
  } else {
    _ = @gaps.remove(gap.high)
  }

  if gap.low() < id.number {
    _ = @gaps.put(id.number - 1, Gap { ..gap, high: id.number - 1 })
  }

  true
}

fn Count.gap_around(self, number: Int) -> Gap? {
  claim (result is not none) == is_missing(@delivered, number)
  claim if result is some(gap) { gap.holds(number) and @gaps.get(gap.high) == gap }

  entry = try @gaps.iter().at_least(number).first()

  // If this gap starts above the number, a later one can't hold it without also holding the ID
  // just below this one, which was delivered.
  prove every other in @gaps.entries() { not other.value.holds(entry.value.below.number) }
  prove every other in @gaps.entries() { other.key < number or other.key >= entry.key }
  if entry.value.low() <= number { entry.value } else { none }
}

pub type Check {
  pub readonly counts: List<Count> = [],  // oldest first
  pub readonly event_count: Int = 0,
}

pub fn Check.new() -> Check { Check {} }

pub spec fn Check.delivered(self) -> [[Id]] { @counts.map(count => count.delivered[..]) }

pub fn Check.add(edit self, id: Id, place: Place, is_replay: Bool) -> Finding? {
  claim @delivered() == counted((old self).delivered(), id, is_replay)

  @event_count += 1
  if @counts.is_empty() {
    @counts.push(Count(id))
    return none
  }

  edit count = @counts[@counts.size - 1]
  if id.number >= count.highest.number { return :skipped(try count.advance(id, place)) }
  if count.fill(id) { return :came_late(id.number) }
  if is_replay { return none }
  @counts.push(Count(id))
  :restarted(id.number)
}

// Returns what's still missing, oldest count first, and then lowest first.
pub fn Check.missing(self) -> List<Gap> {
  // A number is listed once for each count that's missing it.
  claim every number: Int {
    result.count(gap => gap.holds(number)) == @delivered().count(count => is_missing(count, number))
  }

  claim result.is_empty() == not any_is_missing(@delivered())

  @counts.flat_map(count => count.missing())
}

// Returns the ID to request, so that the server resends all that the last count is missing.
pub fn Check.recovery_id(self) -> Id? {
  // The number just above it is missing, and a replay from there would leave none out.
  claim if result is some(id) {
    @delivered().last() is some(count)
      and is_missing(count, id.number + 1)
      and is_first_spelling(count, id)
  }

  claim every number: Int {
    if @delivered().last() is some(count) and is_missing(count, number) {
      result is some(id) and id.number < number
    }
  }

  count = try @counts.last()
  count.gaps.first()?.value.below
}
