// Refuses an option's value that looks like a capture. In `--out c*`, the value was forgotten, and
// the option has taken the first capture in its place.
import cli
import system
import ./command_line { Options }
import ./lookup { is_known_regular_file }
import ./names

pub fn check_values(options: Options) {
  // No value is skipped.
  claim if succeeds {
    every file in options.out + options.report { was_let_through(file.setting(), options.captures) }
  }

  claim if succeeds {
    every kind in options.omit { was_let_through(kind.setting(), options.captures) }
  }

  claim if fails { check_value failed _ }

  for file in options.out { check_value("--out", file.setting(), options.captures) }
  for file in options.report { check_value("--report", file.setting(), options.captures) }
  for kind in options.omit { check_value("--omit", kind.setting(), options.captures) }
}

spec fn was_let_through(value: system.Setting, captures: [cli.File]) -> Bool {
  check_value(_, value, captures) returned _
}

// The names are compared first, so that an ordinary TYPE is never looked up as a file.
fn check_value(option: Literal, value: system.Setting, captures: [cli.File]) {
  // No capture is skipped.
  claim if succeeds {
    is_known_regular_file(as_path(value)) returned false or every file in captures {
      not names.is_earlier_in_series(value, file.text())
        or is_known_regular_file(file.path()) returned false
    }
  }

  claim if fails {
    is_known_regular_file(as_path(value)) returned true and any file in captures {
      names.is_earlier_in_series(value, file.text())
        and is_known_regular_file(file.path()) returned true
    }
  }

  for file in captures {
    if not names.is_earlier_in_series(value, file.text()) { continue }
    if not is_known_regular_file(as_path(value)) { return }
    if is_known_regular_file(file.path()) {
      fail cli.invalid("stitch", "{value} looks like a capture, and not a value for {option}")
    }
  }
}

fn as_path(value: system.Setting) -> Path { "{value}" }
