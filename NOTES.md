# Notes

## Open questions about the spec

- **What makes an event a replay?** SPEC.md doesn't say. Here it has an `id` line of its own that
  isn't empty, and the same ID, type and data as an earlier event that had one too. An old ID on
  other content is kept and reported, since a restarted server may count from 1 again. Going
  by the ID alone would also catch a replay whose data has changed, but lose a restart's events.
- **Can a replay come on the same connection as the original?** Here it can. So a server that gives
  two identical events one ID loses the second from the stream, though the report names it. The
  alternative is to discard only what an earlier connection delivered.
- **What should be requested after a connection that drops in the middle of a replay?** Here it's
  the last ID that was received, even if that one is old, because that's what a browser sends. The
  alternative is the last ID that wasn't on a replay.
- **Should the clean stream keep the retry delay?** Here it doesn't, so a later run that's given the
  stream in place of its captures can't report the delay. It could end with the last `retry` line.

## Rules that must always hold

1. An event that's cut off before its blank line is never delivered, and its ID is never requested.
2. An event that merely inherits the previous ID is never discarded as a duplicate.
3. My data comes out the same whichever legal line endings were used.
4. I lose an event only if I already have the very same one, and I get the rest once each, in order.
5. Each reconnection is told to request the last ID received, however many connections ago that was.
6. A client that reads the clean stream sees each kept event with the type, data and ID that it had.
7. Neither output is ever written to one of my captures, or over the other.

## Other rules

- Where SPEC.md is silent on the format, the WHATWG HTML standard's "Server-sent events" decides.
- Types are compared as a client sees them, so `event: message` is the same as no `event` line.
- A CR at the very end of a capture ends its line, although an LF might have been on its way.
- The report numbers an event by the first line of its group, even if that's a comment. It numbers a
  cut-off event by its first line that's neither a comment nor a valid `retry`. If there's no such
  line, nothing was cut off.
- A reused ID is traced to the first event that had it as its own.
- The report shows IDs and file names as JSON strings, with what's unsafe on a terminal escaped.
- If both outputs are printed to one file, the report follows the stream. An output that's named
  /dev/stdout, /dev/stderr, /dev/fd/1 or /dev/fd/2 counts as printed.
- Each saved output is replaced whole or not at all. The stream is written first, so it stays if the
  report then can't be written.
