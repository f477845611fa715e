// The command: it reads every capture before it writes anything, so a missing file leaves no
// partial output.
import cli
import io
import system
import unix { Stderr }
import ./command_line { Options }
import ./forgotten_values { check_values }
import ./inputs { read_history }
import ./lookup { is_one_file, is_one_pipe, known_regular_file }
import ./outputs { Clash, write_outputs }
import ./silence { StandardError, guard_standard_error }

// No file is changed except by the two saves that `write_outputs` checks.
claim never uses files except [files.read, io.save_or_print]
claim never uses io.save_or_print except [write_outputs]

// A capture may be a pipe, which a second read would find empty.
claim never uses files.read except [
  io.read,
  is_one_file,
  is_one_pipe,
  known_regular_file,
  io.save_or_print,
]

claim never uses io.read except [read_history]

// Standard error gets only the report, and the errors that `main` finds it safe to print.
claim never uses Log except [cli.report, io.report, Stderr.write]
claim never uses Stderr.write except [write_outputs]
claim never uses programs except [Exec.standard_stream]

spec fn may_print_errors() -> Bool {
  any cli.read<Options>(_, _, _, _, _) returned options {
    any silence.errors_go_to_capture(captures) returned false {
      identical(captures, options.captures)
    }
  }
}

fn main() -> u8 {
  // What's written is the history of the captures that the command line names.
  claim before read_history(captures, checks_gaps, omitted_kinds) {
    any cli.read<Options>(_, _, _, _, _) returned options {
      identical(captures, options.captures)
        and checks_gaps == options.gaps
        and omitted_kinds == options.omit.map(kind => system.raw_name_bytes(kind.text()))
    }
  }

  claim before write_outputs(options, stitched, _) {
    (last read_history returned joined and identical(joined, stitched))
      and any cli.read<Options>(_, _, _, _, _) returned given { identical(options, given) }
  }

  // Nothing is read or written until the options' values have been checked.
  claim before read_history(_, _, _) { check_values returned _ }
  claim before check_values(options) {
    any cli.read<Options>(_, _, _, _, _) returned given { identical(options, given) }
  }

  // Once the command line is understood, an error is printed only if it won't go to a capture.
  claim before cli.report(_) { cli.read failed _ or may_print_errors() }
  claim before io.report(_, _) { may_print_errors() }

  // `write_outputs` is told if closing standard error has cut the way to a file.
  claim before write_outputs(_, _, standard_error) {
    guard_standard_error returned _
      and every guard_standard_error(_) returned found { found == standard_error }
  }

  claim read_history.calls.size <= 1 and write_outputs.calls.size <= 1
  claim if result == 0 { write_outputs returned _ or cli.read failed _ }
  claim if result != 0 {
    cli.read failed _
      or check_values failed _
      or read_history failed _
      or write_outputs failed _
      or write_outputs returned _
  }

  // Once both outputs are written, the code says whether anything is missing. No failure gives 1.
  claim every write_outputs(_, written, _) returned _ {
    result == if written.was_found_lacking() { 1 } else { 0 }
  }

  claim if result == 1 { write_outputs returned _ }

  options = cli.read<Options>("stitch") catch e { return cli.report(e) }
  standard_error = guard_standard_error(options)
  check_values(options) catch e { return Failure.refused(e).report(standard_error) }

  // The history belongs to main so that it's never freed, which would add a tenth to a run's time.
  stitched = read_history(options.captures, options.gaps, options.omitted_kinds()) catch e {
    return Failure.unreadable(e).report(standard_error)
  }

  write_outputs(options, stitched, standard_error) catch e {
    failure = match e {
      Clash(clash) => Failure.refused(cli.invalid("stitch", clash.message))
      io.Error(reason) => Failure.unwritable(reason)
    }

    return failure.report(standard_error)
  }

  if stitched.has_missing_ids() { 1 } else { 0 }
}

// Why a run stopped, after its command line was understood.
type Failure = refused(cli.Error) | unreadable(io.Error) | unwritable(io.Error)

fn Failure.exit_code(self) -> u8 {
  match self {
    :refused(_) | :unreadable(_) => 2
    :unwritable(_) => 3
  }
}

// Prints the failure if that's safe, and returns its exit code either way.
fn Failure.report(self, standard_error: StandardError) -> u8 {
  if standard_error == :open {
    _ = match self {
      :refused(reason) => cli.report(reason)
      :unreadable(reason) => io.report(@exit_code(), "stitch: {reason}")
      :unwritable(reason) => io.report(@exit_code(), "stitch: can't write {reason}")
    }
  }

  @exit_code()
}
