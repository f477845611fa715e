// The command: it reads every capture before it writes anything, so a missing file leaves no
// partial output.
import cli
import io
import unix { Stderr }
import ./capture
import ./clean_stream
import ./history { History }
import ./report

// Joins the server-sent events from a series of connections into one stream, without replays.
// Reports what each connection should have requested.
data Options {
  captures: Captures,  // what each connection received, oldest first
}

type Captures = List<cli.File> where it.size > 0

Options is cli.Cli { captures as "CAPTURE" }

fn read_history(captures: [cli.File]) -> History {
  var stitched = History()
  for file in captures {
    stitched.add_connection(capture.decode(io.read(file.path())))
  }

  stitched
}

fn main() -> u8 {
  options = cli.read<Options>("stitch") catch e { return cli.report(e) }
  stitched = read_history(options.captures) catch e { return io.report(2, "stitch: {e}") }
  io.with_stdout(add => clean_stream.write(stitched.blocks, add)) catch e {
    return io.report(3, "stitch: can't write the stream: {e}")
  }

  names = options.captures.map(file => file.text())
  if Stderr.write(report.text(stitched, names)) is :failed(_) { return 3 }
  0
}
