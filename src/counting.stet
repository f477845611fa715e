// The rule for --gaps, for claims to use. Here a count is just the IDs that were delivered in it,
// in order. None of this runs.
import ./client { Delivery }
import ./gaps { Id }

pub spec fn has_number(count: [Id], number: Int) -> Bool {
  any id in count { id.number == number }
}

pub spec fn goes_above(count: [Id], number: Int) -> Bool {
  any id in count { id.number > number }
}

// Whether a number lies between the count's first and its highest, and wasn't delivered in it.
pub spec fn is_missing(count: [Id], number: Int) -> Bool {
  count.size > 0
    and count[0].number < number
    and goes_above(count, number)
    and not has_number(count, number)
}

// Whether this is the spelling in which the count first received the number.
pub spec fn is_first_spelling(count: [Id], id: Id) -> Bool {
  last = count.last() else return false
  earlier = count[..count.size - 1]
  if has_number(earlier, id.number) { is_first_spelling(earlier, id) } else { id == last }
}

// The counts after one more checked event.
pub spec fn counted(counts: [[Id]], id: Id, is_replay: Bool) -> [[Id]] {
  count = counts.last() else return [[id]]
  if not goes_above(count, id.number) or is_missing(count, id.number) {
    return counts[..counts.size - 1] + [count + [id]]
  }

  if is_replay { counts } else { counts + [[id]] }
}

// Whether an ID is 1 to 18 ASCII digits.
pub spec fn is_numbered(id: [u8]) -> Bool {
  1 <= id.size <= 18 and every byte in id { '0' <= byte <= '9' }
}

pub spec fn checked_id(delivery: Delivery) -> Id? {
  if not delivery.has_own_id or not is_numbered(delivery.id) { return none }
  proof digits_fit(delivery.id)
  number = value_of_digits(delivery.id, 10)
  Id { number, width: delivery.id.size }
}

// The counts that a client's events fall into, oldest first.
pub spec fn counts_in(received: [Delivery]) -> [[Id]] {
  last = received.last() else return []
  earlier = received[..received.size - 1]
  id = checked_id(last) else return counts_in(earlier)
  counted(counts_in(earlier), id, earlier.has(last))
}

pub spec fn any_is_missing(counts: [[Id]]) -> Bool {
  any count in counts {
    any number: Int { is_missing(count, number) }
  }
}

pub proof fn digits_fit(digits: [u8]) {
  require every byte in digits { '0' <= byte <= '9' }
  claim value_of_digits(digits, 10) < 10.power(digits.size)

  if digits.size > 0 { digits_fit(digits[..digits.size - 1]) }
}
