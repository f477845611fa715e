import ./capture

fn rewritten(stream: Str) -> Text {
  collected(capture.decode(stream).blocks.map(numbered => numbered.block)).utf8_lossy()
}

test rewritten {
  ""                                         => ""
  "data:a\r\nevent:e\r\nid:1\r\n\r\n"        => "id: 1\nevent: e\ndata: a\n\n"
  ": hi\nretry: 5\nevent: message\ndata\n\n" => "data:\n\n"
  "data\ndata:  a \ndata\n\n"                => "data:\ndata:  a \ndata:\n\n"
  "id\ndata: a\n\n"                          => "id:\ndata: a\n\n"
}

test "an ID with no event is written only where something depends on it" {
  expect rewritten("id: 1\n\nid: 2\n\ndata: a\n\ndata: b\n\n") == "id: 2\n\ndata: a\n\ndata: b\n\n"
  expect rewritten("id: 1\n\nid: 2\ndata: a\n\n") == "id: 2\ndata: a\n\n"
  expect rewritten("id: 2\ndata: a\n\nid: 1\n\nid: 2\n\n") == "id: 2\ndata: a\n\n"
  expect rewritten("id: 2\ndata: a\n\nid\n\n") == "id: 2\ndata: a\n\nid:\n\n"
  expect rewritten("id\n\ndata: a\n\nid\n\n") == "id:\n\ndata: a\n\n"
}
