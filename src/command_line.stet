// The command's options. The comments on `Options` and its fields are what `--help` prints.
import cli
import system

// Joins the server-sent events from a series of connections into one stream, without replays.
// Reports what each connection should have requested.
pub data Options {
  captures: Captures,      // what each connection received, oldest first
  out: List<cli.File>,     // save the stream to the last PATH given, instead of printing it
  report: List<cli.File>,  // save the report to the last PATH given, instead of standard error
  gaps: Bool,              // report the numbered events that never arrived
  omit: List<Kind>,        // leave the events of this type out of the stream
}

type Captures = List<cli.File> where it.size > 0
type Kind = cli.Setting where not it.text().is_empty(), "the type is empty"

Options is cli.Cli {
  captures as "CAPTURE", out as "-o --out", report as "-r --report", omit as "--omit TYPE"
}

// Only the last value is used. The others are kept because one of them may be a capture.
pub fn Options.stream_file(self) -> cli.File? { @out.last() }
pub fn Options.report_file(self) -> cli.File? { @report.last() }

// These name a printed output too, because the shell may have sent it to any file.
pub fn Options.stream_path(self) -> Path { @stream_file()?.path() else "/dev/stdout" }
pub fn Options.report_path(self) -> Path { @report_file()?.path() else error_path() }
pub fn error_path() -> Path { "/dev/stderr" }

// The captures and both outputs.
pub fn Options.paths(self) -> List<Path> {
  @captures.map(file => file.path()) + [@stream_path(), @report_path()]
}

// An argument comes with some of its bytes escaped, and a type has to match it as it was typed.
pub fn Options.omitted_kinds(self) -> List<List<u8>> {
  @omit.map(kind => system.raw_name_bytes(kind.text()))
}

pub fn Options.prints_both(self) -> Bool {
  is_printed(@stream_file()) and is_printed(@report_file())
}

fn is_printed(output: cli.File?) -> Bool {
  file = output else return true
  file.text() is "/dev/stdout" | "/dev/stderr" | "/dev/fd/1" | "/dev/fd/2"
}
