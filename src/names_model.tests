// A slow model of the rules about names, from their wording. It shares no code with the program.

// Returns the text between a name's numbers, and the numbers. Each number has text on both sides,
// which may be empty.
fn taken_apart(name: Str) -> (List<Text>, List<Text>) {
  var between: List<Text> = [""], numbers = List<Text>(), is_in_number = false
  for char in name.chars {
    is_digit = char is '0'..='9'
    if is_digit and not is_in_number {
      numbers.push("")
      between.push("")
    }

    edit pieces = if is_digit { numbers } else { between }
    pieces[pieces.size - 1].push_char(char)
    is_in_number = is_digit
  }

  (between, numbers)
}

fn are_alike(a: Str, b: Str) -> Bool { a != b and taken_apart(a).0 == taken_apart(b).0 }

// Whether an option's value is refused beside this capture, if both are regular files.
pub fn is_refused(value: Str, capture: Str) -> Bool {
  are_alike(value, capture) and value.bytes.less(capture.bytes)
}

pub fn is_suspect(name: Str, previous: Str) -> Bool {
  if not are_alike(name, previous) { return false }
  own = taken_apart(name).1
  earlier = taken_apart(previous).1
  var at = 0
  while own[at] == earlier[at] { at += 1 }
  own[at].size < earlier[at].size and own[at].pad_start(earlier[at].size, '0') < earlier[at]
}
