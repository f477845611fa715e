# Notes

## Open questions about the spec

- Should `stitch --out c* 2>> c1` hold back its error? `c1` only looks like a capture, and isn't one
  of those named, so today the error is printed, and lands in `c1`.

## Rules that must always hold

1. An event that's cut off before its blank line is never delivered, and its ID is never requested.
2. An event that merely inherits the previous ID is never discarded as a duplicate.
3. My data comes out the same whichever legal line endings were used.
4. I lose an event only if I already have the very same one or I named its type with `--omit`, and I
   get the rest once each, in order.
5. Each reconnection is told to request the last ID received, however many connections ago that was.
6. A client that reads the clean stream sees each kept event with the type, data and ID that it had.
7. Once my command line is understood, nothing is written to a capture, not even an error. Neither
   output is ever written over the other.
8. Between a count's first number and its highest, each number was either delivered in that count or
   is listed as missing exactly once, and never both.
9. `--gaps` never changes the clean stream, or any line that the report has without it. A late event
   stays where it arrived.
10. With `--gaps`, a run that writes both outputs exits with 0 exactly when nothing is listed as
    missing.
11. No event of a type that I named is in the clean stream.
12. Each event received is counted exactly once: as kept, replayed or omitted.
13. Except for `--help`, exit code 0 or 1 means that both outputs were written whole.

## Other rules

- Where SPEC.md is silent on the format, the WHATWG HTML standard's "Server-sent events" decides.
- Types are compared as a client sees them, so `event: message` is the same as no `event` line.
- A replay may come on the same connection as its original. So a server that gives two identical
  events one ID loses the second from the stream, though the report names it.
- After a drop in the middle of a replay, the ID to request is the last one received, even if old.
- A CR at the very end of a capture ends its line, although an LF might have been on its way.
- The report numbers an event by the first line of its group, even if that's a comment. It numbers a
  cut-off event by its first line that's neither a comment nor a valid `retry`. If there's no such
  line, nothing was cut off.
- A reused ID is traced to the first event that had it as its own.
- The report shows IDs and file names as JSON strings, with what's unsafe on a terminal escaped.
- If both outputs are printed to one file, the report follows the stream. An output that's named
  /dev/stdout, /dev/stderr, /dev/fd/1 or /dev/fd/2 counts as printed.
- Each saved output is replaced whole or not at all. The stream is written first, so it stays if the
  report then can't be written.
- The findings of `--gaps` are in line order among a connection's others, and after any other for
  the same event. A skip is shown even if it's filled later. Numbers have no quotes or leading zeros.
- There's a `Missing` line for each unbroken range, oldest count first, then lowest first.
- With `--gaps`, `Events checked` is always there, out of all the events received. Its total of
  missing IDs covers every count, and is exact however large.
- An omitted event can be the first that had an ID, so a `kept ID` line may point to one.
- A TYPE that isn't valid UTF-8 matches nothing, since a client never sees such a type.
- A TYPE that looks like an option has to be joined to its own, as in `--omit=-x`, so that a
  forgotten TYPE is noticed.
- If `--out` or `--report` is repeated, the last value is used, but each is checked for looking like
  a capture.
- A value that looks like a capture is reported ahead of a capture that can't be read, or any other
  refusal. Only the first is named, taking `--out`, then `--report`, then `--omit`.
- A link to a regular file counts as one. A value that can't be looked up doesn't.
- A regular file can't be given as a capture by way of standard error, as /dev/stderr. The exit code
  is 2.
- If one output is refused for going to a capture by way of standard error, and the other can't be
  looked up, the exit code is 3.
