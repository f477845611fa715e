// The format from the server's side, for claims to use: the lines that it writes for an event, and
// the proof that a reader gets the same event back.
import ./standard {
  Group, Message, accepted_value, group_of, groups_in, only_a_blank_line_dispatches, unfinished,
  values,
}

// The values of an event's lines. With no `data_lines`, it's just an ID.
pub spec data Fields { id: List<u8>?, kind: List<u8>?, data_lines: List<List<u8>> }

pub spec fn field_line(name: [u8], value: [u8]) -> [u8] {
  if value.size == 0 { name + ":" } else { name + ": " + value }
}

pub spec fn field_lines(name: [u8], texts: [[u8]]) -> [[u8]] {
  texts.map(text => field_line(name, text))
}

pub spec fn listed(text: [u8]?) -> [[u8]] {
  if text is some(bytes) { [bytes] } else { [] }
}

pub spec fn Fields.lines(self) -> [[u8]] {
  field_lines("id", listed(@id))
    + field_lines("event", listed(@kind))
    + field_lines("data", @data_lines)
}

// A reader would repair invalid UTF-8, and ignore an ID with a NUL or an empty type.
pub spec fn Fields.are_valid(self) -> Bool {
  (if @id is some(id) { is_utf8(id) and not id.has(0) })
    and (if @kind is some(kind) { is_utf8(kind) and kind.size > 0 })
    and (every line in @data_lines { is_utf8(line) })
    and (@id is not none or @data_lines.size > 0)
}

// What the server means by them.
pub spec fn Fields.group(self) -> Group {
  if @data_lines.size == 0 { return Group { id: @id, message: none } }
  Group { id: @id, message: Message { kind: @kind else "message", data: @data_lines.join("\n") } }
}

pub proof fn fields_read_back(earlier: [[u8]], fields: Fields) {
  require unfinished(earlier).size == 0, fields.are_valid()
  claim groups_in(earlier + fields.lines() + [[]]) == groups_in(earlier) + [fields.group()]

  only_a_blank_line_dispatches(earlier, fields.lines())
  group_reads_back(fields)
}

proof fn group_reads_back(fields: Fields) {
  require fields.are_valid()
  claim group_of(fields.lines()) == fields.group()

  // A group depends on these three fields alone.
  field_reads_back(fields, "id")
  field_reads_back(fields, "event")
  field_reads_back(fields, "data")
}

spec fn is_field(name: [u8]) -> Bool { name == "id" or name == "event" or name == "data" }

proof fn field_reads_back(fields: Fields, name: [u8]) {
  require fields.are_valid(), is_field(name)
  claim values(fields.lines(), name)
    == if name == "id" {
      listed(fields.id)
    } else if name == "event" {
      listed(fields.kind)
    } else {
      fields.data_lines
    }

  id_lines = field_lines("id", listed(fields.id))

  // Each run of lines gives values to its own field, and to no other.
  values_read_back([], "id", listed(fields.id), name)
  values_read_back(id_lines, "event", listed(fields.kind), name)
  values_read_back(
    id_lines + field_lines("event", listed(fields.kind)),
    "data",
    fields.data_lines,
    name,
  )
}

proof fn values_read_back(earlier: [[u8]], written: [u8], texts: [[u8]], name: [u8]) {
  require is_field(written), is_field(name)
  require every text in texts { is_utf8(text) and not (written == "id" and text.has(0)) }
  claim values(earlier + field_lines(written, texts), name)
    == values(earlier, name) + if written == name { texts } else { [] }

  if texts.last() is some(text) {
    values_read_back(earlier, written, texts[..texts.size - 1], name)
    value_reads_back(written, text, name)
  }
}

proof fn value_reads_back(written: [u8], text: [u8], name: [u8]) {
  require is_field(written), is_field(name)
  require is_utf8(text), not (written == "id" and text.has(0))
  claim accepted_value(field_line(written, text), name) == if written == name { text } else { none }
}
