// Compares the names in a series of captures, such as c1 and c10. Two names are *alike* if they
// differ, but only in their numbers, which are runs of ASCII digits and may be too long for an Int.

const digits = ascii_set("0123456789")

// Whether the names are alike, and a `*` that sorts by bytes would put `name` first.
pub fn is_earlier_in_series(name: Str, other: Str) -> Bool {
  name < other and first_difference(name, other) is not none
}

// Whether the names are alike, and `name` seems to belong before the one that it follows, as when
// `*` has put c2 after c10. A lower number that's no shorter can't have got there that way.
pub fn is_suspect(name: Str, previous: Str) -> Bool {
  (own, earlier) = first_difference(name, previous) else return false
  own.size < earlier.size and is_lower(own, earlier)
}

fn is_lower(a: [u8], b: [u8]) -> Bool {
  a_digits = a.trim_start_chars("0")
  b_digits = b.trim_start_chars("0")
  (a_digits.size, a_digits) < (b_digits.size, b_digits)
}

// Returns the first numbers that are spelled differently, or none if the names aren't alike.
fn first_difference(a: [u8], b: [u8]) -> ([u8], [u8])? {
  var a_at = 0, b_at = 0, difference: ([u8], [u8])? = none
  while a_at < a.size and b_at < b.size {
    if a[a_at].is_digit() and b[b_at].is_digit() {
      a_number = a[a_at..a.skip(a_at, digits)]
      b_number = b[b_at..b.skip(b_at, digits)]
      if difference is none and a_number != b_number { difference = (a_number, b_number) }
      a_at += a_number.size
      b_at += b_number.size
    } else {
      if a[a_at] != b[b_at] { return none }
      a_at += 1
      b_at += 1
    }
  }

  if a_at == a.size and b_at == b.size { difference } else { none }
}
