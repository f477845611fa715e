// Reads the captures, and joins them into one history.
import cli
import io
import ./capture
import ./client { last_id }
import ./history { History }
import ./standard { Group, groups_in, lines_in }

pub fn read_history(captures: [cli.File], checks_gaps: Bool, omitted_kinds: [List<u8>]) -> History {
  // Each capture is read once, in the order given, and the history joins all that they held.
  claim before io.read(path, _) {
    captures.get(io.read.calls.size) is some(file) and path == file.path()
  }

  claim if succeeds { io.read.calls.size == captures.size and io.read never failed }
  claim if fails { io.read failed _ }
  claim if succeeds { result.received == groups_sent(contents_read()) }
  claim if succeeds { (result.gap_check is not none) == checks_gaps }
  claim if succeeds {
    every kind: List<u8> { result.omitted().has(kind) == omitted_kinds.has(kind) }
  }

  // Each connection has counted just the events in its own capture.
  claim if succeeds {
    every at, connection in result.connections {
      connection.has_counted(
        groups_sent(contents_read()[..at]),
        groups_sent(contents_read()[..at + 1]),
        result.omitted(),
      )
    }
  }

  // Each connection is to request the last ID in the captures before its own.
  claim if succeeds {
    result.connections.size == captures.size and every at, connection in result.connections {
      connection.resume.id == last_id(groups_sent(contents_read()[..at]))
    }
  }

  var stitched = History(checks_gaps, omitted_kinds)
  for done, file in captures {
    invariant io.read.calls.size == done
      and stitched.connections.size == done
      and io.read never failed
    invariant (stitched.gap_check is not none) == checks_gaps
    invariant every kind: List<u8> { stitched.omitted().has(kind) == omitted_kinds.has(kind) }
    invariant every at, connection in stitched.connections {
      connection.has_counted(
        groups_sent(contents_read()[..at]),
        groups_sent(contents_read()[..at + 1]),
        stitched.omitted(),
      )
    }

    invariant stitched.received == groups_sent(contents_read())
    invariant every at, connection in stitched.connections {
      connection.resume.id == last_id(groups_sent(contents_read()[..at]))
    }

    stitched.add_connection(capture.decode(io.read(file.path())))
  }

  stitched
}

spec fn contents_read() -> [[u8]] { io.read.calls.map(call => call.result else []) }

// Each capture is read by itself, so a cut-off event can't run on into the next connection.
spec fn groups_sent(contents: [[u8]]) -> [Group] {
  last = contents.last() else return []
  groups_sent(contents[..contents.size - 1]) + groups_in(lines_in(last))
}
