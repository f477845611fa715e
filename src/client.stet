// What a client makes of the groups that it reads, for claims to use. None of this runs.
import ./standard { Group, Message }

// An event as a listener gets it. `id` is its own, or else the one that it inherited.
pub spec data Delivery { id: List<u8>, has_own_id: Bool, message: Message }

pub spec fn last_id(groups: [Group]) -> [u8] {
  last = groups.last() else return []
  last.id else last_id(groups[..groups.size - 1])
}

pub spec fn deliveries(groups: [Group]) -> [Delivery] {
  last = groups.last() else return []
  before = deliveries(groups[..groups.size - 1])
  message = last.message else return before
  before + [Delivery { id: last_id(groups), has_own_id: last.id is not none, message }]
}

// Whether a client would get the same events from both, and then resume from the same ID.
pub spec fn look_alike(a: [Group], b: [Group]) -> Bool {
  deliveries(a) == deliveries(b) and last_id(a) == last_id(b)
}

// Leaves out each event that has a nonempty ID of its own, and is just like an earlier one.
pub spec fn without_replays(received: [Delivery]) -> [Delivery] {
  last = received.last() else return []
  earlier = received[..received.size - 1]
  is_replay = last.has_own_id and last.id.size > 0 and earlier.has(last)
  if is_replay { without_replays(earlier) } else { without_replays(earlier) + [last] }
}

// What a client got live, less the replays and the events of these types.
pub spec fn wanted(live: [Group], omitted: [[u8]]) -> [Delivery] {
  without_replays(deliveries(live)).filter(delivery => not omitted.has(delivery.message.kind))
}

// Whether a client would get from `kept` just what's wanted, and resume as it did live.
pub spec fn is_stitched_from(kept: [Group], live: [Group], omitted: [[u8]]) -> Bool {
  deliveries(kept) == wanted(live, omitted) and last_id(kept) == last_id(live)
}

pub proof fn no_event_is_lost(received: [Delivery], delivery: Delivery) {
  claim without_replays(received).has(delivery) == received.has(delivery)
}
