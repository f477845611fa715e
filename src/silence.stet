// Keeps errors out of a capture, where `stitch a b 2>> a` would send them.
import cli
import exec { Exec }
import io
import net { Net }
import ./command_line { Options, error_path }
import ./lookup { is_known_regular_file, is_known_to_be, known_regular_file }

// A name that went by way of standard error, as /dev/stderr does, leads to /dev/null once that's
// closed. An output would seem to be written there, and a capture to be empty.
pub type StandardError =
  | open           // It leads to no capture, so errors may be printed.
  | closed         // It led to a capture, and the run can do without it.
  | closed_in_use  // It led to a capture, and an output or a capture was named by way of it.

// Closes standard error if it leads to a capture. The runtime prints errors too, as when memory
// runs out, and nothing else can stop it.
pub fn guard_standard_error(options: Options) -> StandardError {
  if not errors_go_to_capture(options.captures) { return :open }
  files = options.paths().filter(path => is_known_regular_file(path))
  close_standard_error()
  if files.all(path => is_known_regular_file(path)) { :closed } else { :closed_in_use }
}

fn close_standard_error() {
  if Exec.standard_stream(:error) is :ok(stream) { Net.close(stream.into_owner()) }
}

// Standard error is looked up just once, since that's slow.
fn errors_go_to_capture(captures: [cli.File]) -> Bool {
  claim if not result {
    known_regular_file(error_path()) returned none
      or any is_among(errors, searched) returned false {
        identical(searched, captures) and known_regular_file(error_path()) returned some(errors)
      }
  }

  known_regular_file(error_path()) is some(errors) and is_among(errors, captures)
}

fn is_among(stat: io.Stat, captures: [cli.File]) -> Bool {
  claim if not result {
    every file in captures { is_known_to_be(file.path(), stat) returned false }
  }

  claim if result { is_known_to_be returned true }

  for file in captures {
    if is_known_to_be(file.path(), stat) { return true }
  }

  false
}
