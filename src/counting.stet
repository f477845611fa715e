// The rule for --gaps, for claims to use. Here a count is just the IDs that were delivered in it,
// in order. None of this runs.
import ./gaps { Id }

pub spec fn has_number(count: [Id], number: Int) -> Bool {
  any id in count { id.number == number }
}

pub spec fn goes_above(count: [Id], number: Int) -> Bool {
  any id in count { id.number > number }
}

// Whether a number lies between the count's first and its highest, and wasn't delivered in it.
pub spec fn is_missing(count: [Id], number: Int) -> Bool {
  count.size > 0
    and count[0].number < number
    and goes_above(count, number)
    and not has_number(count, number)
}

// Whether this is the spelling in which the count first received the number.
pub spec fn is_first_spelling(count: [Id], id: Id) -> Bool {
  last = count.last() else return false
  earlier = count[..count.size - 1]
  if has_number(earlier, id.number) { is_first_spelling(earlier, id) } else { id == last }
}

// The counts after one more checked event.
pub spec fn counted(counts: [[Id]], id: Id, is_replay: Bool) -> [[Id]] {
  count = counts.last() else return [[id]]
  if not goes_above(count, id.number) or is_missing(count, id.number) {
    return counts[..counts.size - 1] + [count + [id]]
  }

  if is_replay { counts } else { counts + [[id]] }
}
