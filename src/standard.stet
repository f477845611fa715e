// What the WHATWG standard's "Server-sent events" says a stream means, for claims to use. None of
// this runs. It has to stay apart from the decoder, or one slip could change both.
import ./line_endings { lines_of }

pub spec data Message { kind: List<u8>, data: List<u8> }

// What the lines before a blank line say. `id` is none if they don't set one.
pub spec data Group { id: List<u8>?, message: Message? }

pub spec fn lines_in(stream: [u8]) -> [[u8]] {
  lines_of(stream.strip_prefix("\u{feff}") else stream)
}

// A field is spelled "name", "name:value" or "name: value".
pub spec fn field_value(line: [u8], name: [u8]) -> [u8]? {
  if line == name { return "" }
  line.strip_prefix(name + ": ") else line.strip_prefix(name + ":")
}

// An ID with a NUL is ignored, and so is a retry delay that isn't all digits.
pub spec fn accepted_value(line: [u8], name: [u8]) -> [u8]? {
  value = try field_value(line, name)
  if name == "id" and value.has(0) { return none }
  if name == "retry" and not (value.size > 0 and every byte in value { '0' <= byte <= '9' }) {
    return none
  }

  value.utf8_lossy()
}

// The values that these lines give to a field, in order.
pub spec fn values(lines: [[u8]], name: [u8]) -> [[u8]] {
  last = lines.last() else return []
  before = values(lines[..lines.size - 1], name)
  if accepted_value(last, name) is some(value) { before + [value] } else { before }
}

pub spec fn kind_of(lines: [[u8]]) -> [u8] {
  if values(lines, "event").last() is some(kind) and kind.size > 0 { kind } else { "message" }
}

pub spec fn group_of(lines: [[u8]]) -> Group {
  id = values(lines, "id").last()
  data_lines = values(lines, "data")
  if data_lines.size == 0 { return Group { id, message: none } }
  Group { id, message: Message { kind: kind_of(lines), data: data_lines.join("\n") } }
}

// The lines that are still waiting for a blank one.
pub spec fn unfinished(lines: [[u8]]) -> [[u8]] {
  last = lines.last() else return []
  if last.size == 0 { [] } else { unfinished(lines[..lines.size - 1]) + [last] }
}

// Each group that got its blank line and has an ID or a message, in order.
pub spec fn groups_in(lines: [[u8]]) -> [Group] {
  last = lines.last() else return []
  before = lines[..lines.size - 1]
  group = group_of(unfinished(before))
  is_dispatched = last.size == 0 and (group.id is not none or group.message is not none)
  if is_dispatched { groups_in(before) + [group] } else { groups_in(before) }
}

pub proof fn only_a_blank_line_dispatches(lines: [[u8]], more: [[u8]]) {
  require every line in more { line.size > 0 }
  claim groups_in(lines + more) == groups_in(lines)
  claim unfinished(lines + more) == unfinished(lines) + more

  if more.size > 0 { only_a_blank_line_dispatches(lines, more[..more.size - 1]) }
}

pub proof fn groups_are_independent(lines: [[u8]], more: [[u8]]) {
  require unfinished(lines).size == 0
  claim groups_in(lines + more) == groups_in(lines) + groups_in(more)
  claim unfinished(lines + more) == unfinished(more)

  if more.size > 0 { groups_are_independent(lines, more[..more.size - 1]) }
}
