# Notes

There are no open questions about the spec.

## Rules that must always hold

1. An event that's cut off before its blank line is never delivered, and its ID is never requested.
2. My data comes out the same whichever legal line endings were used.
3. I lose an event exactly when it's a replay of one that I already received, or I named its type
   with `--omit`. I get the rest once each, in the order that they arrived. An event that merely
   inherits the previous ID is never a replay.
4. A client that reads the clean stream sees each kept event with the type, data and ID that it had.
5. Each reconnection is told to request the last ID received, however many connections ago that was.
6. Each event received is counted exactly once: as kept, replayed or omitted.
7. Once my command line is understood, nothing is written to a capture, not even an error. Neither
   output is ever written over the other.
8. Between a count's first number and its highest, each number was either delivered in that count or
   is listed as missing exactly once, and never both. All that `--gaps` does to the outputs is to add
   lines to the report.
9. Except for `--help`, exit code 0 or 1 means that both outputs were written whole. Such a run exits
   with 0 exactly when nothing is listed as missing.

## Other rules

**Decoding and joining**
- Where SPEC.md is silent on the format, the WHATWG HTML standard's "Server-sent events" decides.
- A CR at the very end of a capture ends its line, although an LF might have been on its way.
- In telling a replay, `event: message` is the same as no `event` line.
- A replay may come on the same connection as its original. So a server that gives two identical
  events one ID loses the second from the stream, though the report names it.
- After a drop in the middle of a replay, the ID to request is the last one received, even if old.

**The report**
- An event is numbered by the first line of its group, even if that's a comment. A cut-off event is
  numbered by its first line that's neither a comment nor a valid `retry`. If there's no such line,
  nothing was cut off.
- A reused ID is traced to the first event that had it as its own, even an omitted one.
- IDs and file names are shown as JSON strings, with what's unsafe on a terminal escaped.
- The findings of `--gaps` are in line order among a connection's others, and after any other for
  the same event. A skip is shown even if it's filled later. Numbers have no quotes or leading zeros.
- There's a `Missing` line for each unbroken range, oldest count first, then lowest first.
- With `--gaps`, `Events checked` is always there, out of all the events received. Its total of
  missing IDs covers every count, and is exact however large.

**The command line**
- A TYPE that isn't valid UTF-8 matches nothing, since a client never sees such a type.
- A TYPE that looks like an option has to be joined to its own, as in `--omit=-x`, so that a
  forgotten TYPE is noticed.
- If `--out` or `--report` is repeated, the last value is used, but each is checked for looking like
  a capture. In that check, a link to a regular file counts as one, and a name that can't be looked
  up doesn't.
- A value that looks like a capture is reported ahead of a capture that can't be read, or any other
  refusal. Only the first is named, taking `--out`, then `--report`, then `--omit`.

**The outputs**
- If both outputs are printed to one file, the report follows the stream. An output that's named
  /dev/stdout, /dev/stderr, /dev/fd/1 or /dev/fd/2 counts as printed.
- The stream is written first, so it stays if the report then can't be written.
- If standard error leads to a regular file that's a capture, no capture or output can be reached by
  way of it, as /dev/stderr. The exit code is 2, or 3 if an output also can't be looked up.
