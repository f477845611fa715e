fn id(text: Str) -> Id { Id.parse(text) else panic("the test's IDs are numbers") }

// Checks these IDs, each on a line of its own. A star marks a replay.
fn checked(ids: Str) -> (Check, List<Finding>) {
  var check = Check(), findings = List<Finding>()
  for at, word in ids.words().list() {
    place = Place { connection: 1, line: at + 1 }
    if check.add(id(word.trim_suffix("*")), place, word.ends_with("*")) is some(finding) {
      findings.push(finding)
    }
  }

  (check, findings)
}

fn missing_after(ids: Str) -> Text {
  checked(ids).0.missing().map(gap => "{gap.low()}-{gap.high}").join(" ")
}

fn recovery_after(ids: Str) -> Text? { checked(ids).0.recovery_id().map(below => below.spelling()) }

test "an ID of 1 to 18 digits is a number, and keeps its spelling" {
  (text, number) = each(("0", 0), ("000", 0), ("007", 7), ("9".repeat(18), 999_999_999_999_999_999))
  expect id(text).number == number and id(text).spelling() == text
}

test "no other ID is a number" {
  text = each("", "x9", "9x", "+1", "-1", " 1", "1 ", "1.0", "1_0", "٣", "0000000000000000001")
  expect Id.parse(text) is none
}

test missing_after {
  ""            => ""
  "5 6 6 7"     => ""
  "0 2 7"       => "1-1 3-6"
  "1 7 2"       => "3-6"
  "1 7 6"       => "2-5"
  "1 7 4"       => "2-3 5-6"
  "1 5 3 4 2"   => ""
  "1 3 2*"      => ""
  "1 4*"        => "2-3"
  "5 7 1* 5* 8" => "6-6"
  "5 9 1 3"     => "6-8 2-2"
  "1 3 1 2 3"   => "2-2"
  "1 4 1 4"     => "2-3 2-3"
  "1 5 3 3 6"   => "2-2 4-4 4-5"
}

test recovery_after {
  ""            => none
  "1 2"         => none
  "01 3 5"      => "01"
  "01 1 3"      => "01"
  "1 9 002 02*" => "002"
  "1 03 5 2"    => "03"
  "1 3 1"       => none
  "01 3 001 3"  => "001"
}

test "a skip, a late event and a restart are each found" {
  gap = Gap { below: id("1"), high: 3, skipped_at: Place { connection: 1, line: 2 } }
  (check, findings) = checked("1 4 02 1* 4 1")
  expect findings == [:skipped(gap), :came_late(2), :restarted(1)]
  expect check.missing() == [Gap { ..gap, below: id("02") }]
  expect check.event_count == 6
}
