// The command: it reads every capture before it writes anything, so a missing file leaves no
// partial output.
import cli
import exec { Exec }
import io
import net { Net }
import system
import unix { Stderr }
import ./command_line { Options, standard_error }
import ./forgotten_values { check_values }
import ./history { History }
import ./inputs { read_history }
import ./lookup { is_one_file, is_one_pipe, is_regular_file, leads_to, regular_file }
import ./outputs { Clash, check_outputs, write_outputs }

// No file is changed except by the two saves that `write_outputs` checks.
claim never uses files except [files.read, io.save_or_print]
claim never uses io.save_or_print except [write_outputs]

// A capture may be a pipe, which a second read would find empty.
claim never uses files.read except [
  io.read,
  is_one_file,
  is_one_pipe,
  regular_file,
  io.save_or_print,
]

claim never uses io.read except [read_history]

// Standard error gets only the report, and the errors that `main` finds it safe to print.
claim never uses Log except [cli.report, io.report, Stderr.write]
claim never uses Stderr.write except [write_outputs]
claim never uses programs except [Exec.standard_stream]

// Standard error is looked up just once, since that's slow.
fn errors_go_to_capture(captures: [cli.File]) -> Bool {
  claim if not result {
    regular_file(standard_error()) returned none or any is_among(errors, searched) returned false {
      identical(searched, captures) and regular_file(standard_error()) returned some(errors)
    }
  }

  regular_file(standard_error()) is some(errors) and is_among(errors, captures)
}

fn is_among(stat: io.Stat, captures: [cli.File]) -> Bool {
  claim if not result {
    every file in captures { leads_to(file.path(), stat) returned false }
  }

  claim if result { leads_to returned true }

  for file in captures {
    if leads_to(file.path(), stat) { return true }
  }

  false
}

spec fn may_print_errors() -> Bool {
  any cli.read<Options>(_, _, _, _, _) returned options {
    any errors_go_to_capture(captures) returned false { identical(captures, options.captures) }
  }
}

// The runtime prints errors too, as when memory runs out, and only this can stop it. Returns true
// if an output or a capture was reached by way of standard error. That now leads to /dev/null,
// where the output would seem to be written, and the capture to be empty.
fn close_standard_error(options: Options) -> Bool {
  paths = options.captures.map(file => file.path()) + [options.stream_path(), options.report_path()]
  files = paths.filter(path => is_regular_file(path))
  if Exec.standard_stream(:error) is :ok(stream) { Net.close(stream.into_owner()) }
  not files.all(path => is_regular_file(path))
}

fn main() -> u8 {
  // What's written is the history of the captures that the command line names.
  claim before read_history(captures, checks_gaps, omitted_kinds) {
    any cli.read<Options>(_, _, _, _, _) returned options {
      identical(captures, options.captures)
        and checks_gaps == options.gaps
        and omitted_kinds == options.omit.map(kind => system.raw_name_bytes(kind.text()))
    }
  }

  claim before write_outputs(options, stitched) {
    (last read_history returned joined and identical(joined, stitched))
      and any cli.read<Options>(_, _, _, _, _) returned given { identical(options, given) }
  }

  // Nothing is read or written until the options' values have been checked.
  claim before read_history(_, _, _) { check_values returned _ }
  claim before check_values(options) {
    any cli.read<Options>(_, _, _, _, _) returned given { identical(options, given) }
  }

  // Once the command line is understood, an error is printed only if it won't go to a capture.
  claim before cli.report(_) { cli.read failed _ or may_print_errors() }
  claim before io.report(_, _) { may_print_errors() }

  // No output is written once closing standard error has cut the way to a file.
  claim before write_outputs(_, _) { close_standard_error never returned true }

  claim read_history.calls.size <= 1 and write_outputs.calls.size <= 1
  claim if result == 0 { write_outputs returned _ or cli.read failed _ }
  claim if result != 0 {
    cli.read failed _
      or check_values failed _
      or read_history failed _
      or write_outputs failed _
      or write_outputs returned _
      or close_standard_error returned true
  }

  // Once both outputs are written, the code says whether anything is missing. No failure gives 1.
  claim every write_outputs(_, written) returned _ {
    result == if written.was_found_lacking() { 1 } else { 0 }
  }

  claim if result == 1 { write_outputs returned _ }

  options = cli.read<Options>("stitch") catch e { return cli.report(e) }
  is_silent = errors_go_to_capture(options.captures)
  has_lost_file = is_silent and close_standard_error(options)
  check_values(options) catch e {
    return if is_silent { 2 } else { cli.report(e) }
  }

  stitched = read_history(options.captures, options.gaps, options.omitted_kinds()) catch e {
    return if is_silent { 2 } else { io.report(2, "stitch: {e}") }
  }

  // This is a refusal, unless an output also can't be looked up, which is a failure to write.
  if has_lost_file {
    check_outputs(options) catch e {
      if e is io.Error(_) { return 3 }
    }

    return 2
  }

  write_outputs(options, stitched) catch e {
    return match e {
      Clash(clash) => if is_silent { 2 } else { cli.report(cli.invalid("stitch", clash.message)) }
      io.Error(reason) => if is_silent { 3 } else { io.report(3, "stitch: can't write {reason}") }
    }
  }

  if stitched.has_missing_ids() { 1 } else { 0 }
}
