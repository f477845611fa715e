import ./capture as decoder

fn joined(streams: [Str], omitting: [Str] = []) -> History {
  var history = History(omitted_kinds: omitting.map(kind => copy kind.bytes))
  for stream in streams { history.add_connection(decoder.decode(stream)) }
  history
}

fn kept_data(history: History) -> List<Text> {
  history.blocks.filter_map(block => block.event?.data)
}

fn requested_ids(history: History) -> List<Text> {
  history.connections.map(connection => connection.resume.id) + [history.resume.id]
}

fn repeat_at(line: Int, kind: RepeatKind, id: Str, original: Place) -> Finding {
  Finding { line, kind: :repeat(id, Repeat { kind, original }) }
}

test "a replay is discarded, and traced to its original" {
  history = joined(["id: 1\ndata: a\n\nid: 2\ndata: b\n\n", "id: 2\ndata: b\n\nid: 3\ndata: c\n\n"])
  expect kept_data(history) == ["a", "b", "c"]
  expect history.connections[1].event_count == 2
  expect history.connections[1].findings
    == [repeat_at(1, :replay, "2", Place { connection: 1, line: 4 })]
}

test "a replay is known however it's spelled, even on the same connection" {
  expect kept_data(joined(["id: 1\ndata: a\n\ndata:a\r: hi\revent: message\rid:1\r\r"])) == ["a"]
}

test "an event that inherits its ID is kept, even when it's just like the one before" {
  history = joined(["id: 1\ndata: a\n\ndata: a\n\n", "data: a\n\nid: 1\ndata: a\n\ndata: a\n\n"])
  expect kept_data(history) == ["a", "a", "a", "a"]
}

test "an event that only inherited an ID isn't the original of a later one" {
  expect kept_data(joined(["id: 1\n\ndata: a\n\n", "id: 1\ndata: a\n\n"])) == ["a", "a"]
}

test "an empty ID identifies nothing" {
  history = joined(["id\ndata: a\n\n", "id\ndata: a\n\n"])
  expect kept_data(history) == ["a", "a"]
  expect history.connections[1].findings == []
}

test "an old ID on another type or other data is kept, and can itself be replayed" {
  other = each("id: 1\ndata: b\n\n", "id: 1\nevent: e\ndata: a\n\n")
  history = joined(["id: 1\ndata: a\n\n", other, other])
  expect kept_data(history).size == 2
  expect history.connections.flat_map(connection => connection.findings) == [
    repeat_at(1, :reused_id, "1", Place { connection: 1, line: 1 }),
    repeat_at(1, :replay, "1", Place { connection: 2, line: 1 }),
  ]
}

test "an event that was cut off isn't requested, and is new when it's sent again" {
  history = joined(["id: 1\ndata: a\n\nid: 2\ndata: b\n", "id: 2\ndata: b\n\n"])
  expect kept_data(history) == ["a", "b"]
  expect requested_ids(history) == ["", "1", "2"]
}

test "the ID is carried across connections until one changes or clears it" {
  history = joined(["id: 1\ndata: a\n\n", "", "data: b\n\n", "id: 2\n\n", "id\n\n"])
  expect requested_ids(history) == ["", "1", "1", "1", "2", ""]
}

test "a drop during a replay resumes from the replayed ID" {
  history = joined(["id: 1\ndata: a\n\nid: 2\ndata: b\n\n", "id: 1\ndata: a\n\n"])
  expect requested_ids(history) == ["", "2", "1"]
}

test "the retry delay is carried across connections" {
  history = joined(["retry: 50\n", "", "retry: 70\n"])
  expect history.connections.map(connection => connection.resume.retry_ms) == [none, "50", "50"]
  expect history.resume.retry_ms == "70"
}

test "an omitted event is counted, and leaves just its ID" {
  history =
    joined(["id: 1\nevent: ping\ndata: a\n\nevent: ping\ndata: b\n\n", "data: c\n\n"], ["ping"])
  expect kept_data(history) == ["c"]
  expect history.blocks.map(block => block.id) == ["1", none]
  expect requested_ids(history) == ["", "1", "1"]
  expect history.connections.map(connection => connection.omitted_count) == [2, 0]
}

test "a replay of an omitted event is a replay, and isn't counted as omitted" {
  history = joined(["id: 1\ndata: a\n\n", "id: 1\ndata: a\n\n"], ["message"])
  expect kept_data(history) == []
  expect history.connections.map(connection => connection.omitted_count) == [1, 0]
  expect history.connections[1].findings
    == [repeat_at(1, :replay, "1", Place { connection: 1, line: 1 })]
}

test "a reused ID is reported only on a kept event, but may be traced to an omitted one" {
  history =
    joined(["id: 1\ndata: a\n\nid: 1\ndata: b\n\nid: 1\nevent: e\ndata: c\n\n"], ["message"])
  expect kept_data(history) == ["c"]
  expect history.connections[0].findings
    == [repeat_at(7, :reused_id, "1", Place { connection: 1, line: 1 })]
}

test "a group with no data, or a cut-off one, has no event to omit" {
  history = joined(["id: 1\nevent: ping\n\nid: 2\n\nevent: ping\ndata: a\n"], ["ping", "message"])
  expect history.connections[0].omitted_count == 0
  expect history.connections[0].findings == [Finding { line: 6, kind: :cut_off }]
}
