fn blocks_in(bytes: [u8]) -> List<Block> { decode(bytes).blocks.map(numbered => numbered.block) }

fn message(text: Str, id: Text? = none) -> Block { Block { id, event: Event { data: text } } }

test "the standard's examples" {
  expect blocks_in("data: YHOO\ndata: +2\ndata: 10\n\n") == [message("YHOO\n+2\n10")]
  expect blocks_in(": test\n\ndata: first\nid: 1\n\ndata:second\nid\n\ndata:  third\n\n")
    == [message("first", "1"), message("second", ""), message(" third")]
  expect blocks_in("data\n\ndata\ndata\n\ndata:") == [message(""), message("\n")]
  expect blocks_in("data:test\n\ndata: test\n\n") == [message("test"), message("test")]
}

test "the last type and ID in a block count, and neither leaks into the next block" {
  expect blocks_in("event: a\nid: 1\ndata: x: y\nevent: b\nid: 2\n\ndata: z\n\n")
    == [Block { id: "2", event: Event { kind: "b", data: "x: y" } }, message("z")]
  expect blocks_in("event: a\n\ndata: z\n\n") == [message("z")]
  expect blocks_in("event: a\nevent:\ndata: z\n\n") == [message("z")]
}

test "a block with no data still sets the ID" {
  expect blocks_in("id: 7\n\n") == [Block { id: "7", event: none }]
}

test "unknown fields and IDs with a NUL are ignored" {
  expect blocks_in("Data: a\ndata : b\n data: c\nid: 1\nid: 2\u{0}\ndata: d\n\n")
    == [message("d", "1")]
}

test "only the first byte-order mark is dropped, and invalid UTF-8 is replaced" {
  expect blocks_in("\u{feff}data: \u{feff}a\n\n") == [message("\u{feff}a")]
  expect blocks_in("\u{feff}\u{feff}data: a\n\n") == []
  expect blocks_in(concat(["data: a", [0xff, 0xe2, 0x82], "\n\n"]))
    == [message("a\u{fffd}\u{fffd}")]
}

test "multiline data is the same with any line ending" {
  ending = each("\n", "\r", "\r\n")
  expect blocks_in("data: a\ndata\ndata: b\n\n".replace("\n", ending)) == [message("a\n\nb")]
}

test "an event that's cut off at any byte gives neither its data nor its ID" {
  second = "id: 2\r\ndata: é\r\n"
  capture = decode(concat(["id: 1\ndata: a\n\n", second.bytes[..each(1..=second.size)]]))
  expect capture.blocks == [NumberedBlock { first_line: 1, block: message("a", "1") }]
  expect capture.cut_off_line == 4
}

test "blocks are numbered by their first line" {
  expect decode("\r\n: hello\n\ndata: a\r\rid: 1\n\n").blocks.map(each => each.first_line) == [4, 6]
}

fn cut_off_line(bytes: [u8]) -> Int? { decode(bytes).cut_off_line }

test cut_off_line {
  ""                       => none
  "\u{feff}"               => none
  "data: a\n\n"            => none
  "data: a\n\n: ping\n: p" => none
  "retry: 5\n"             => none
  ": ping\nda"             => 2
  "data: a\n"              => 1
}

fn retry_ms(bytes: [u8]) -> Text? { decode(bytes).retry_ms }

test retry_ms {
  "retry: 10\n\nretry: 20\n"                   => "20"
  "retry: 10\nretry: 20"                       => "10"
  "retry: 10\nretry: -1\nretry: 1s\nretry\n\n" => "10"
  "retry: 99999999999999999999999\n"           => "99999999999999999999999"
  "data: a\n\n"                                => none
}
