// Proves that groups which were read from a stream can be written with LF endings, and read again.
// None of this runs.
import ./line_endings { has_no_ending, lines_of }
import ./spelling { Fields, fields_read_back }
import ./standard { Group, field_value, groups_in, lines_in, unfinished, values }

// A line ending in a value would start another field, or another event.
pub spec fn is_writable(group: Group) -> Bool {
  (if group.id is some(id) { is_one_line(id) and not id.has(0) })
    and (if group.message is some(message) {
      is_one_line(message.kind)
        and message.kind.size > 0
        and is_utf8(message.data)
        and not message.data.has('\r')
    })
    and (group.id is not none or group.message is not none)
}

pub spec fn is_one_line(text: [u8]) -> Bool { is_utf8(text) and has_no_ending(text) }

pub spec fn fields_of(group: Group) -> Fields {
  message = group.message else return Fields { id: group.id, kind: none, data_lines: [] }
  kind = if message.kind == "message" { none } else { some(message.kind) }
  Fields { id: group.id, kind, data_lines: message.data.parts('\n') }
}

pub spec fn with_lf(lines: [[u8]]) -> [u8] { lines.flat_map(line => line + "\n") }

pub spec fn group_bytes(group: Group) -> [u8] { with_lf(fields_of(group).lines()) + "\n" }

pub spec fn stream_of(groups: [Group]) -> [u8] {
  last = groups.last() else return []
  stream_of(groups[..groups.size - 1]) + group_bytes(last)
}

pub proof fn stream_reads_back(groups: [Group]) {
  require every group in groups { is_writable(group) }
  claim groups_in(lines_in(stream_of(groups))) == groups

  lines_are_right(groups)
  lf_lines_read_back(lines_for(groups))
}

spec fn lines_for(groups: [Group]) -> [[u8]] {
  last = groups.last() else return []
  lines_for(groups[..groups.size - 1]) + fields_of(last).lines() + [[]]
}

proof fn lines_are_right(groups: [Group]) {
  require every group in groups { is_writable(group) }
  claim stream_of(groups) == with_lf(lines_for(groups))
  claim groups_in(lines_for(groups)) == groups and unfinished(lines_for(groups)).size == 0
  claim every line in lines_for(groups) { is_plain(line) }

  if groups.last() is some(last) {
    lines_are_right(groups[..groups.size - 1])
    fields_are_right(last)
    fields_read_back(lines_for(groups[..groups.size - 1]), fields_of(last))
  }
}

// Such a line can't be taken for two lines, or for a byte-order mark.
spec fn is_plain(line: [u8]) -> Bool { has_no_ending(line) and line.first() != 0xef }

proof fn fields_are_right(group: Group) {
  require is_writable(group)
  claim fields_of(group).are_valid() and fields_of(group).group() == group
  claim every line in fields_of(group).lines() { is_plain(line) }

  if group.message is some(message) {
    parts_are_lines(message.data)
    parts_rejoin(message.data, message.data.parts('\n'), "\n")
  }
}

proof fn parts_are_lines(text: [u8]) {
  require is_utf8(text), not text.has('\r')
  decreases text.size
  claim every line in text.parts('\n') { is_one_line(line) }

  end = text.find_or_end('\n')
  if end < text.size { parts_are_lines(text[end + 1..]) }
}

proof fn lf_lines_read_back(lines: [[u8]]) {
  require every line in lines { is_plain(line) }
  claim lines_of(with_lf(lines)) == lines and with_lf(lines).first() != 0xef

  if lines.first() is some(line) {
    lf_lines_read_back(lines[1..])
    prove with_lf(lines) == line + "\n" + with_lf(lines[1..])
  }
}

pub proof fn what_is_read_is_writable(stream: [u8]) {
  claim every group in groups_in(lines_in(stream)) { is_writable(group) }

  lines_have_no_endings(stream.strip_prefix("\u{feff}") else stream)
  groups_are_writable(lines_in(stream))
}

proof fn lines_have_no_endings(bytes: [u8]) {
  claim every line in lines_of(bytes) { has_no_ending(line) }
}

proof fn groups_are_writable(lines: [[u8]]) {
  require every line in lines { has_no_ending(line) }
  claim every group in groups_in(lines) { is_writable(group) }
  claim every line in unfinished(lines) { has_no_ending(line) }

  if lines.size > 0 {
    before = lines[..lines.size - 1]
    groups_are_writable(before)

    // A blank line makes a group from the values of these three fields.
    values_are_lines(unfinished(before), "id")
    values_are_lines(unfinished(before), "event")
    values_are_lines(unfinished(before), "data")
    joined_lines_are_text(values(unfinished(before), "data"))
  }
}

proof fn values_are_lines(lines: [[u8]], name: [u8]) {
  require every line in lines { has_no_ending(line) }
  claim every value in values(lines, name) {
    is_one_line(value) and not (name == "id" and value.has(0))
  }

  if lines.last() is some(last) {
    values_are_lines(lines[..lines.size - 1], name)
    if field_value(last, name) is some(value) {
      // Repairing invalid UTF-8 brings in none of the bytes that a value mustn't hold.
      repair_adds_no_ascii(value, 0)
      repair_adds_no_ascii(value, '\n')
      repair_adds_no_ascii(value, '\r')
    }
  }
}

proof fn repair_adds_no_ascii(bytes: [u8], ascii: u8) {
  require ascii < 128
  decreases bytes.size
  claim if not bytes.has(ascii) { not bytes.utf8_lossy().bytes.has(ascii) }

  if bytes.size > 0 {
    utf8_lossy_step(bytes)
    repair_adds_no_ascii(bytes[utf8_first_size(bytes)..], ascii)
  }
}

proof fn joined_lines_are_text(lines: [[u8]]) {
  require every line in lines { is_one_line(line) }
  claim is_utf8(lines.join("\n")) and not lines.join("\n").has('\r')

  if lines.size > 1 {
    before = lines[..lines.size - 1]
    joined_lines_are_text(before)
  }
}
