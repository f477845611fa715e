import ./names_model

test is_earlier_in_series {
  "c1", "c10"         => true
  "c10", "c2"         => true
  "c2", "c10"         => false
  "c01", "c1"         => true
  "c1", "c1"          => false
  "c", "c1"           => false
  "c1", "d2"          => false
  "./c1", "c2"        => false
  "a1/b9", "a2/b1"    => true
  "c1.sse", "c2.sse~" => false
  "c١", "c٢"          => false
}

test is_suspect {
  "c2", "c10"      => true
  "c10", "c2"      => false
  "c62", "c63"     => false
  "c9", "c010"     => true
  "c9", "c008"     => false
  "c7", "c007"     => false
  "c009", "c10"    => false
  "c0", "c00"      => false
  "c2", "d10"      => false
  "d7-1", "d6-10"  => false
  "d7-1", "d07-10" => false
  "d7-9", "d7-10"  => true
  "2.sse", "10.gz" => false
}

test "numbers of any length are compared exactly" {
  nines = "9".repeat(100)
  expect is_suspect(nines, "1" + "0".repeat(100))
  expect is_suspect("{nines}8", "0{nines}9")
  expect not is_suspect("{nines}9", "0{nines}8")
}

// Every name of up to four of these characters. One sorts before the digits, and one after.
fn short_names() -> List<Text> {
  var all: List<Text> = [""], longest: List<Text> = [""]
  for _ in 0..4 {
    longest = longest.flat_map(name => [".", "0", "1", "9", "é"].map(next => name + next))
    all += longest
  }

  all
}

test "the model agrees on every pair of short names" {
  all = short_names()
  for a in all {
    for b in all {
      expect is_earlier_in_series(a, b) == names_model.is_refused(a, b)
      expect is_suspect(a, b) == names_model.is_suspect(a, b)
    }
  }
}
