// The command: it reads every capture before it writes anything, so a missing file leaves no
// partial output.
import cli
import io
import unix { Stderr }
import ./capture
import ./clean_stream
import ./history { History }
import ./report

// Joins the server-sent events from a series of connections into one stream, without replays.
// Reports what each connection should have requested.
data Options {
  captures: Captures,  // what each connection received, oldest first
  out: cli.File?,      // save the stream here, instead of printing it
  report: cli.File?,   // save the report here, instead of printing it on standard error
}

type Captures = List<cli.File> where it.size > 0

Options is cli.Cli {
  captures as "CAPTURE", out as "-o --out", report as "-r --report"
}

fn read_history(captures: [cli.File]) -> History {
  var stitched = History()
  for file in captures {
    stitched.add_connection(capture.decode(io.read(file.path())))
  }

  stitched
}

// Whether saving `out` would replace `other`. Writing to a pipe or a device replaces nothing.
fn would_replace(out: cli.File, other: cli.File) -> Bool {
  match (io.stat(out.path()), io.stat(other.path())) {
    (some(a), some(b)) => a.kind == :file and a.is_same_file(b)
    (none, none) =>
      io.is_within(out.path(), other.path()) and io.is_within(other.path(), out.path())
    else => false
  }
}

// Says why the outputs can't be written, if one would replace a capture or the other output.
fn output_clash(options: Options) -> LogLine? {
  for file in options.captures {
    if options.out is some(out) and would_replace(out, file) {
      return "--out is one of the captures"
    }

    if options.report is some(out) and would_replace(out, file) {
      return "--report is one of the captures"
    }
  }

  if options.out is some(a) and options.report is some(b) and would_replace(a, b) {
    return "--out and --report are the same file"
  }

  none
}

fn write_report(out: cli.File?, text: Str) {
  if out is some(file) { return io.save_or_print(file.path(), add => add(text)) }
  if Stderr.write(text) is :failed(reason) { fail io.Error { path: "standard error", reason } }
}

fn main() -> u8 {
  claim before io.save_or_print(_, _) { output_clash returned none }

  options = cli.read<Options>("stitch") catch e { return cli.report(e) }
  stitched = read_history(options.captures) catch e { return io.report(2, "stitch: {e}") }
  clash = output_clash(options) catch e {
    return io.report(3, "stitch: can't check the outputs: {e}")
  }

  if clash is some(message) { return cli.report(cli.invalid("stitch", message)) }

  io.save_or_print(options.out?.path(), add => clean_stream.write(stitched.blocks, add)) catch e {
    return io.report(3, "stitch: can't write the stream: {e}")
  }

  names = options.captures.map(file => file.text())
  write_report(options.report, report.text(stitched, names)) catch e {
    return io.report(3, "stitch: can't write the report: {e}")
  }

  0
}
