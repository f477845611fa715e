# stitch

Joins the server-sent events from a series of dropped connections into one clean stream, and reports
which events were replayed and which `Last-Event-ID` each reconnection should have requested.

## Running it

Give it one file per connection, oldest first. Each holds the body of a response, as `curl -N` saves
it. (A shell's `*` puts `10.sse` before `2.sse`, so pad the numbers in the names.)

    stet build -o tmp/stitch
    tmp/stitch examples/1.sse examples/2.sse --out tmp/clean.sse

That saves the five events that the dashboard should have seen, and prints:

    Connection 1: "examples/1.sse"
      Should have requested no Last-Event-ID
      Received 2 events: 2 kept, 0 replayed
      Line 11: cut off before its blank line, and not delivered
    Connection 2: "examples/2.sse"
      Should have requested Last-Event-ID "2", after 3000 ms
      Received 4 events: 3 kept, 1 replayed
      Line 3: discarded ID "2", a replay of connection 1, line 6
    In all, 6 events: 5 kept, 1 replayed
    The next connection should request Last-Event-ID "3", after 3000 ms

The stream goes to standard output or `--out FILE`, and the report to standard error or
`--report FILE`. The exit code is 0 whatever the report finds, 2 for a wrong command line or a
capture that can't be read, and 3 if an output can't be written.

- **A replay** has an `id` line of its own that isn't empty, and the same ID, type and data as an
  earlier such event. An old ID on other content is kept, and reported.
- **An event with no `id` line** inherits the last ID and is always kept, even in the middle of a
  replay, since nothing shows whether it's old or new.
- **The clean stream** has LF endings, and no comments or `retry` lines. The report has the delay.
  A block with only an `id` appears where a later event, or the next connection, depends on that ID.
  So a clean stream can stand in for its captures in a later run.
- **The history is held in memory,** which takes about eight times the captures' size for short
  events. A day at ten events a second (60 MB) takes about a second and 500 MB.

## What's proved

- Until a blank line comes, nothing more that a connection sends gives an event or an ID.
- The same lines decode to the same events and IDs with any legal mix of LF, CR and CR LF.
- The history keeps every decoded event in order, apart from replays. An event that inherits its ID
  is kept every time, and no event with a nonempty ID of its own is kept twice.
- The ID that the history records for each connection to request is the last one decoded before it.

## What's checked at run time

Before each output is written, the command checks that neither `--out` nor `--report` would replace
a capture or the other. It can't protect a capture from the shell's own `>`.

## What's only tested

Reading the fields of an event, the retry delay, reused IDs, line numbers, and writing the stream and
the report. The tests compare the whole command with a separate model of a browser on generated
captures, cut the power while it saves, and run a day of traffic through the built program.
