// Writes the clean stream and the report, and never over a capture or over each other.
import io
import unix { Stderr }
import ./clean_stream
import ./command_line { Options }
import ./history { History }
import ./lookup { is_one_file, is_one_pipe }
import ./report
import ./silence { StandardError }

pub table Clash     | message: LogLine {
  stream_is_capture | "the stream's file is one of the captures"
  report_is_capture | "the report's file is one of the captures"
  same_outputs      | "the stream and the report are the same file"
  lost_file         | "a file was named by way of standard error, which is closed"
}

pub fn write_outputs(options: Options, stitched: History, standard_error: StandardError) {
  claim before io.save_or_print(_, _) { last check_outputs(options, standard_error) returned _ }

  // No output is written once closing standard error has cut the way to a file.
  claim if standard_error == :closed_in_use {
    fails and io.save_or_print never called and Stderr.write never called
  }

  // The first save is to the stream's file, and the second to the report's.
  claim before io.save_or_print(path, _) {
    if io.save_or_print.calls.size == 0 {
      path == options.stream_file()?.path()
    } else {
      path == options.report_file()?.path()
    }
  }

  // No pipe is opened twice.
  claim before io.save_or_print(_, _) {
    io.save_or_print.calls.size == 0
      or options.prints_both()
      or is_one_pipe(options.stream_path(), options.report_path()) returned false
  }

  // It succeeds only after a write for each output or a single one for both, and none failed.
  claim if succeeds {
    io.save_or_print.calls.size + Stderr.write.calls.size
        == (if needs_single_write returned true { 1 } else { 2 })
      and io.save_or_print never failed
      and every Stderr.write(_) returned outcome { outcome is :done }
  }

  // The stream and the report are both made from the whole history.
  claim before clean_stream.write(blocks, _) { blocks == stitched.blocks }
  claim before report.text(reported, _) { identical(reported, stitched) }
  claim if succeeds { clean_stream.write returned _ and report.text returned _ }

  check_outputs(options, standard_error)
  capture_names = options.captures.map(file => file.text())
  if needs_single_write(options) {
    return io.save_or_print(options.stream_file()?.path(), add => {
      clean_stream.write(stitched.blocks, add)
      add(report.text(stitched, capture_names))
    })
  }

  io.save_or_print(options.stream_file()?.path(), add => clean_stream.write(stitched.blocks, add))

  // A link from one output to the other can only be seen once the stream's file exists.
  check_outputs(options, standard_error)
  text = report.text(stitched, capture_names)
  if options.report_file() is some(file) { return io.save_or_print(file.path(), add => add(text)) }
  if Stderr.write(text) is :failed(reason) { fail io.Error { path: "standard error", reason } }
}

fn check_outputs(options: Options, standard_error: StandardError) {
  // No pair is skipped, and none that clashes gets through.
  claim if succeeds {
    every file in options.captures {
      was_found_apart(options.stream_path(), file.path())
        and was_found_apart(options.report_path(), file.path())
    }
  }

  claim if succeeds and not options.prints_both() {
    was_found_apart(options.stream_path(), options.report_path())
  }

  claim if fails Clash(_) {
    is_one_file returned true or standard_error == :closed_in_use
  }

  for file in options.captures {
    if is_one_file(options.stream_path(), file.path()) { fail Clash.stream_is_capture }
    if is_one_file(options.report_path(), file.path()) { fail Clash.report_is_capture }
  }

  if not options.prints_both() and is_one_file(options.stream_path(), options.report_path()) {
    fail Clash.same_outputs
  }

  if standard_error == :closed_in_use { fail Clash.lost_file }
}

spec fn was_found_apart(a: Path, b: Path) -> Bool { is_one_file(a, b) returned false }

// After `> f 2> f` each standard stream starts at the top of f, so only one of them can be used.
// And a pipe can be opened only once, since its reader may take the first close for the end.
fn needs_single_write(options: Options) -> Bool {
  claim if succeeds and result {
    is_one_file(options.stream_path(), options.report_path()) returned true
      or is_one_pipe(options.stream_path(), options.report_path()) returned true
  }

  if options.prints_both() {
    is_one_file(options.stream_path(), options.report_path())
  } else {
    is_one_pipe(options.stream_path(), options.report_path())
  }
}
