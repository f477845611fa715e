// Splits a stream into lines, each of which may end with LF, CR or CR LF.

pub data Lines {
  complete: List<[u8]>,  // These come without their endings.
  fragment: [u8],  // What follows the last ending. It isn't a line, since more could have come.
}

pub fn split(bytes: [u8]) -> Lines {
  claim result.complete == lines_of(bytes) and result.fragment == fragment_of(bytes)

  var complete = List<[u8]>(), start = 0
  while bytes[start..].find_where(byte => byte is '\n' | '\r') is some(size) {
    invariant 0 <= start <= bytes.size and complete + lines_of(bytes[start..]) == lines_of(bytes)
    invariant fragment_of(bytes[start..]) == fragment_of(bytes)

    end = start + size
    complete.push(bytes[start..end])
    start = end + if bytes[end] == '\r' and bytes.get(end + 1) == '\n' { 2 } else { 1 }
  }

  Lines { complete, fragment: bytes[start..] }
}

// The lines that a reader finds in these bytes.
pub spec fn lines_of(bytes: [u8]) -> [[u8]] {
  end = bytes.find_where(byte => byte is '\n' | '\r') else return []
  is_pair = bytes[end] == '\r' and end + 1 < bytes.size and bytes[end + 1] == '\n'
  [bytes[..end]] + lines_of(bytes[end + if is_pair { 2 } else { 1 }..])
}

// What follows the last of those lines.
pub spec fn fragment_of(bytes: [u8]) -> [u8] {
  end = bytes.find_where(byte => byte is '\n' | '\r') else return bytes
  is_pair = bytes[end] == '\r' and end + 1 < bytes.size and bytes[end + 1] == '\n'
  fragment_of(bytes[end + if is_pair { 2 } else { 1 }..])
}

pub type Ending = lf | cr | cr_lf

// A line as a server sends it.
pub data SentLine { text: List<u8>, ending: Ending }

pub spec fn wire_bytes(sent: [SentLine]) -> [u8] {
  line = sent.first() else return []
  line.text + ending_bytes(line.ending) + wire_bytes(sent[1..])
}

spec fn ending_bytes(ending: Ending) -> [u8] {
  match ending {
    :lf => ['\n']
    :cr => ['\r']
    :cr_lf => ['\r', '\n']
  }
}

// Endings may be mixed freely, except that a CR and then a blank line's LF would be one CR LF.
pub spec fn is_legal(sent: [SentLine]) -> Bool {
  (every line in sent { has_no_ending(line.text) }) and every i in 1..sent.size {
    not (sent[i - 1].ending == :cr and sent[i].text.size == 0 and sent[i].ending == :lf)
  }
}

pub spec fn has_no_ending(bytes: [u8]) -> Bool {
  every byte in bytes { byte != '\n' and byte != '\r' }
}

// The reader finds just the lines that were sent, whatever their endings, and wherever in the next
// line the connection dropped.
pub proof fn lines_read_back(sent: [SentLine], fragment: [u8]) {
  require is_legal(sent), has_no_ending(fragment)
  claim lines_of(wire_bytes(sent) + fragment) == sent.map(line => line.text[..])
  claim fragment_of(wire_bytes(sent) + fragment) == fragment

  if sent.first() is some(line) {
    lines_read_back(sent[1..], fragment)
    first_line_reads_back(line, wire_bytes(sent[1..]) + fragment)
  }
}

proof fn first_line_reads_back(line: SentLine, rest: [u8]) {
  require has_no_ending(line.text), not (line.ending == :cr and rest.first() == '\n')
  claim lines_of(line.text + ending_bytes(line.ending) + rest) == [line.text[..]] + lines_of(rest)
  claim fragment_of(line.text + ending_bytes(line.ending) + rest) == fragment_of(rest)
}
