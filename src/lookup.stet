// Finds out where names lead. A lookup can fail, as with a loop of links, and that's treated in two
// ways.
// - `is_one_file` and `is_one_pipe` fail too. They're asked before a write, which mustn't go ahead
//   on a guess.
// - The functions with `known` in their names answer no. They search names that may be bad, where a
//   TYPE needn't be a possible name at all, and one bad capture mustn't hide the others.
import io
import system { FileKind }

// A pipe or a device doesn't count, since writing to one changes nothing that's stored.
pub fn is_one_file(a: Path, b: Path) -> Bool { shared_kind(a, b) is some(:file) }

pub fn is_one_pipe(a: Path, b: Path) -> Bool { shared_kind(a, b) is some(:pipe) }

// Returns the kind of the one thing that both names lead to, or none if they lead apart. If it
// doesn't exist yet, it's the regular file that a save would make.
fn shared_kind(a: Path, b: Path) -> FileKind? {
  match (io.stat(a), io.stat(b)) {
    (some(first), some(second)) if first.is_same_file(second) => first.kind
    (none, none) if io.is_within(a, b) and io.is_within(b, a) => FileKind.file
    else => none
  }
}

pub fn known_regular_file(path: Path) -> io.Stat? {
  found = io.stat(path) catch _ { return none }
  if found is some(stat) and stat.kind == :file { stat } else { none }
}

pub fn is_known_regular_file(path: Path) -> Bool { known_regular_file(path) is not none }

pub fn is_known_to_be(path: Path, file: io.Stat) -> Bool {
  known_regular_file(path) is some(found) and found.is_same_file(file)
}
