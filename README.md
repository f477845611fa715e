# stitch

Joins the server-sent events from a series of dropped connections into one clean stream, and reports
which events were replayed and which `Last-Event-ID` each reconnection should have requested.

## Running it

Give it one file per connection, oldest first. Each holds the body of a response, as `curl -N` saves
it. (A shell's `*` puts `10.sse` before `2.sse`, so pad the numbers in the names.)

    stet build -o tmp/stitch
    tmp/stitch examples/1.sse examples/2.sse --out tmp/clean.sse

That saves the five events that the dashboard should have seen, and prints:

    Connection 1: "examples/1.sse"
      Should have requested no Last-Event-ID
      Received 2 events: 2 kept, 0 replayed
      Line 11: cut off before its blank line, and not delivered
    Connection 2: "examples/2.sse"
      Should have requested Last-Event-ID "2", after 3000 ms
      Received 4 events: 3 kept, 1 replayed
      Line 3: discarded ID "2", a replay of connection 1, line 6
    In all, 6 events: 5 kept, 1 replayed
    The next connection should request Last-Event-ID "3", after 3000 ms

The stream goes to standard output or `--out FILE`, and the report to standard error or
`--report FILE`. The exit code is 0 whatever the report finds, 2 for a wrong command line, a
capture that can't be read or an output that's refused, and 3 if an output can't be written. If the
reader of standard output goes away, as `| head` does, it's 141 and there's no report.

- **A replay** has an `id` line of its own that isn't empty, and the same ID, type and data as an
  earlier such event. An old ID on other content is kept, and reported.
- **An event with no `id` line** inherits the last ID and is always kept, even in the middle of a
  replay, since nothing shows whether it's old or new.
- **The clean stream** has LF endings, and no comments or `retry` lines. The report has the delay.
  A block with only an `id` appears where a later event, or the next connection, depends on that ID.
  So a clean stream can stand in for its captures anywhere in a later run, which writes the same
  stream. That run's report lacks their replays, cut-off events and retry delay.
- **The history is held in memory.** A day at ten events a second (60 MB) takes about a second and
  500 MB. Shorter events take more for their size, and the shortest over 30 times as much.

## What's proved

The proofs go by a statement of the WHATWG format in src/standard.stet, and of a client in
src/client.stet. Neither shares code with the decoder or the writer.

**Decoding**
- Any capture decodes to just the events, IDs and retry delay that the format gives it.
- An event that gets its blank line is delivered in its place, with the ID, type and data lines that
  were sent. If it has no `id` line, it's decoded as having none.
- Until a blank line comes, nothing more that a connection sends gives an event or an ID.
- The same lines decode alike with any legal mix of LF, CR and CR LF, down to the line numbers, the
  retry delay and the cut-off line.

**Joining**
- Every capture on the command line is read once and joined, in the order given.
- The history keeps every decoded event in order, apart from replays. An event that inherits its ID
  is kept every time, and no event with a nonempty ID of its own is kept twice.
- The ID that the history records for each connection to request is the last one in the captures
  before it, and so is the one for the next connection.

**Writing**
- A client that reads the writer's bytes gets the events that it would have got from the captures,
  less the replays. Each has the type, data and ID that it had, even an inherited one, and the
  client ends with the same last ID.
- A client that has read other streams first gets from those bytes what it would from the history.
- The writer and the report are given that whole history. A run whose command line is accepted
  exits with 0 only if both have finished, and neither write has failed.
- No file is saved but `--out` and `--report`, and each only after the check below has passed.

**Where the proofs stop.** They end at the bytes that the writer hands on, and at the history that
the report is made from. They trust Stet's library to read the command line, read and save files,
and repair invalid UTF-8. They say nothing of a run that runs out of memory.

## What's checked at run time

Before each output is written, the command checks that neither would go to a capture or replace the
other, whether an option names its file or the shell redirects it. It's proved that no pair is
skipped, except that two printed outputs may share a file. Telling where an output leads, and
whether two names are one file, is only tested, and only on Linux.

The shell's `>` empties its file before the command starts. So `stitch all new > all` is refused too
late to save `all`, where `--out all` is refused in time. An error message goes to standard error,
even if that leads to a capture.

## What's only tested

- **The report's text:** the IDs as they're printed, the counts, the lists of replays and reused
  IDs, which lines are named, and carrying the retry delay across connections.
- **That the writer's bytes reach the file or standard output,** and that a save is all or nothing.
- **That a run with good captures and outputs succeeds.** It's only proved that a failure comes from
  the command line, a failed read, or the step that checks and writes the outputs.
- **That a clean stream can stand in for its captures.**

The tests compare the stream with a separate model of a browser, and the whole report with a model
of its own, on generated captures and on a sample that's cut at every byte. They also cut the power
while the command saves, fill the disk, redirect the outputs in each way, and run a day of traffic
through the built program.
