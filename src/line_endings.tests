// Shows each complete line in brackets, and then the fragment.
fn shown(bytes: [u8]) -> Text {
  lines = split(bytes)
  lines.complete.map(line => "[{line.utf8_lossy()}]").join("") + lines.fragment.utf8_lossy()
}

test shown {
  ""             => ""
  "a\nb\rc\r\nd" => "[a][b][c]d"
  "a\r\n\r\n"    => "[a][]"
  "a\n\r"        => "[a][]"
  "a\r\r\n"      => "[a][]"
  "a\r"          => "[a]"
  "a\u{2028}b\n" => "[a\u{2028}b]"
}
