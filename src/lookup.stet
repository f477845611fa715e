// Finds out where names lead.
import io

// A pipe or a device doesn't count, since writing to one changes nothing that's stored.
pub fn is_one_file(a: Path, b: Path) -> Bool {
  match (io.stat(a), io.stat(b)) {
    (some(first), some(second)) => first.kind == :file and first.is_same_file(second)
    (none, none) => io.is_within(a, b) and io.is_within(b, a)
    else => false
  }
}

pub fn is_one_pipe(a: Path, b: Path) -> Bool {
  (some(first), some(second)) = (io.stat(a), io.stat(b)) else return false
  first.kind == :pipe and first.is_same_file(second)
}

// A name that can't be looked up isn't an error here. A TYPE needn't be a possible name, and one
// bad capture mustn't hide the others.
pub fn regular_file(path: Path) -> io.Stat? {
  found = io.stat(path) catch _ { return none }
  if found is some(stat) and stat.kind == :file { stat } else { none }
}

pub fn is_regular_file(path: Path) -> Bool { regular_file(path) is not none }

pub fn leads_to(path: Path, stat: io.Stat) -> Bool {
  regular_file(path) is some(found) and found.is_same_file(stat)
}
