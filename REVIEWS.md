# Reviews

## 2027-01-06, at 6510382: no bug found

### What was tried

- **A new model** of the stream, the whole report and the exit code agreed on 6,000 random runs, with
  and without `--gaps` and `--omit`. They had mixed line endings, cuts at any byte, byte-order marks,
  invalid UTF-8 and odd IDs. In each, a clean stream also stood in for some of its captures. The 15
  given cases pass.
- **Files:** the same capture twice, the program piped into itself, a capture that grows or is
  replaced during a run, and HTTP headers, HTML, gzip or UTF-16 as a capture. Outputs went through
  links, descriptors, named pipes and closed streams. A kill, a limit on file size or running out of
  memory left `--out` either as it was or complete.
- **Size:** a day of 864,000 events in rising, falling and random order, twice over, and all with one
  ID; 50,000 captures; a 100 MB line; five million lines in one event; 1,000 of the widest gaps.
  None took over 2.5 seconds or 1 GB.

### For the owner to decide

Each of these was seen, and could hurt a user. None breaks SPEC.md, and README.md or NOTES.md names
all but the last. Here `1:up` is an event with ID 1 and data `up`, and `|` is a reconnection.

1. **A new event that's just like an old one is dropped.** If a server restarts and sends `1:up`
   again, as in `1:up 2:down | 1:up`, the clean stream's last event is `down`. The report calls the
   third event a replay, and `--gaps` exits with 0. The same happens to `1:up 1:down 1:up` on one
   connection. Should a repeat on its original's own connection be kept?
2. **`--gaps` can exit with 0 after a loss.** In `1:a 3:c | 2:restarted 3:new`, the new 2 "came late"
   and hides the lost one. It's also 0 if the last event was cut off, or if no event was checked, as
   with IDs `x1` and `x5`. Should a script be able to tell "nothing checked" from "nothing missing"?
3. **`--gaps` can list events that did arrive.** After `1:a 2:b 3:c 4:d | 2:B 5:e`, it says
   `Missing IDs 3 to 4`. After IDs 5, 3 and 6, it lists 4 to 5. And on a stream made with
   `--omit ping`, it lists the pings' numbers, even if `--omit ping` is given again.
4. **A replay can repeat an event that has no ID.** Giving one capture twice, with `data: +5` between
   IDs 1 and 2, puts `+5` in the stream twice, with no finding. SPEC.md requires keeping it. Should
   the report point out such an event when it comes between two replays?
5. **The shell can damage a capture.** `stitch all new > all` leaves `all` empty. `stitch a b 2>> a`
   is refused, but the refusal itself is added to `a`, on the end of its cut-off line.
6. **Captures in the wrong order give a wrong ID to request.** With `1.sse`, `2.sse` and `10.sse`,
   each holding that ID, `stitch *.sse` writes 1, 10, 2 and says to request "2", with no warning.
7. **An option whose value is forgotten takes the first capture.** `stitch --out c*` replaces `c1`
   with the clean stream of `c2`, and `stitch --omit *.sse` leaves the first capture unread. Neither
   is refused. Many commands do this, but a capture can't be made again.

## 2027-01-06, at 11b3a0a: one minor bug

This review looked where the one above didn't.

### The bug: one named pipe for both outputs loses the report, or hangs

    seq 50000 | awk '{print "id: " $1 "\ndata: x\n"}' > a
    mkfifo p
    cat p > got &
    stitch a --out p --report p

**The right answer** is the stream and then the report in `got`, with exit code 0. NOTES.md gives that
order for two printed outputs, and `stitch a > p 2> p` did so in 50 runs of 50. It would also be right
to refuse with 2 before writing, as for one regular file. README.md gives 0 only once both are written.

**What it did** varied, though the reader always read to the end. The stream was always whole. In 50 runs:

| Runs | Outcome |
|-|-|
| 18 | No report, no message, and exit code 0 |
| 13 | No report, and it hung until it was stopped. In another run it was still waiting after a minute |
| 18 | No report, `can't write "p": it's closed`, and exit code 3 |
| 1 | Both outputs, and exit code 0 |

A small trial hides it: with 10 events all 50 runs were right, and with 1,000 events 49 were. It's minor
because few users would name one pipe twice, and no capture is harmed.

### What else was tried, and was right

- **Slow and odd streams:** a writer or a reader that stalls for over five minutes, on each input and
  output; sockets, terminals and non-blocking pipes as outputs; stopping and continuing in mid-write.
  A socket as `/dev/stdin` is refused with 2.
- **The command line:** repeated, joined and one-dash options, `--`, and 19 odd TYPEs, such as URLs,
  folder names and one of 9,000 bytes.
- **Files:** names with newlines, invalid UTF-8 or 255 bytes; `..` through a link; link loops; a deleted
  working folder; a private output, which stays private. With eight runs saving to the same names at
  once, the stream was always one run's, whole, though the report could be another's.
- **Every Unicode character** but NUL, CR and LF, as an ID, a type and data. Each came through the
  stream unchanged, and could be read back from the report's JSON strings.
- **Size:** events that differ only in their type or in the middle of long text, 50 million blank lines,
  and 20,000 captures in as many folders each took under 3 seconds. A 4.4 GB capture took 21 seconds
  and 13 GB. A server that replays from the top on each of 240 connections (17 million events) took
  14 seconds and 4 GB, and gave a report of 1.3 GB.

### For the owner to decide

These were seen too, and follow the seven above. None breaks SPEC.md.

8. **An old clean stream can be picked up as a capture.** After `stitch *.sse --out clean.sse`, a later
   `stitch *.sse` reads `clean.sse` last. Its events with no ID come out twice, and the next connection
   is told to request an old ID. Only the report's list of connections and replays gives it away.
9. **Two connections in one file turn a cut-off event into a wrong one.** This is what `curl -N … >> all`
   in a loop saves. If one ends in `id: 3`, `data: cu` and the next begins with `id: 4`, `data: d`, the
   stream has an event 3 whose first data line is `cuid: 4`, with no finding. README.md asks for one file
   per connection, but doesn't say what happens otherwise.
10. **Ctrl-C during a save leaves a hidden partial copy,** such as `.clean.sse.….saving~`, which can be
    as large as the stream. `--out` itself is unharmed, and the next save to it removes the copy.
