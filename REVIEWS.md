# Reviews

## 2027-01-06, at 6510382: no bug found

### What was tried

- **A new model** of the stream, the whole report and the exit code agreed on 6,000 random runs, with
  and without `--gaps` and `--omit`. They had mixed line endings, cuts at any byte, byte-order marks,
  invalid UTF-8 and odd IDs. In each, a clean stream also stood in for some of its captures. The 15
  given cases pass.
- **Files:** the same capture twice, the program piped into itself, a capture that grows or is
  replaced during a run, and HTTP headers, HTML, gzip or UTF-16 as a capture. Outputs went through
  links, descriptors, named pipes and closed streams. A kill, a limit on file size or running out of
  memory left `--out` either as it was or complete.
- **Size:** a day of 864,000 events in rising, falling and random order, twice over, and all with one
  ID; 50,000 captures; a 100 MB line; five million lines in one event; 1,000 of the widest gaps.
  None took over 2.5 seconds or 1 GB.

### For the owner to decide

Each of these was seen, and could hurt a user. None breaks SPEC.md, and README.md or NOTES.md names
all but the last. Here `1:up` is an event with ID 1 and data `up`, and `|` is a reconnection.

1. **A new event that's just like an old one is dropped.** If a server restarts and sends `1:up`
   again, as in `1:up 2:down | 1:up`, the clean stream's last event is `down`. The report calls the
   third event a replay, and `--gaps` exits with 0. The same happens to `1:up 1:down 1:up` on one
   connection. Should a repeat on its original's own connection be kept?
2. **`--gaps` can exit with 0 after a loss.** In `1:a 3:c | 2:restarted 3:new`, the new 2 "came late"
   and hides the lost one. It's also 0 if the last event was cut off, or if no event was checked, as
   with IDs `x1` and `x5`. Should a script be able to tell "nothing checked" from "nothing missing"?
3. **`--gaps` can list events that did arrive.** After `1:a 2:b 3:c 4:d | 2:B 5:e`, it says
   `Missing IDs 3 to 4`. After IDs 5, 3 and 6, it lists 4 to 5. And on a stream made with
   `--omit ping`, it lists the pings' numbers, even if `--omit ping` is given again.
4. **A replay can repeat an event that has no ID.** Giving one capture twice, with `data: +5` between
   IDs 1 and 2, puts `+5` in the stream twice, with no finding. SPEC.md requires keeping it. Should
   the report point out such an event when it comes between two replays?
5. **The shell can damage a capture.** `stitch all new > all` leaves `all` empty. `stitch a b 2>> a`
   is refused, but the refusal itself is added to `a`, on the end of its cut-off line.
6. **Captures in the wrong order give a wrong ID to request.** With `1.sse`, `2.sse` and `10.sse`,
   each holding that ID, `stitch *.sse` writes 1, 10, 2 and says to request "2", with no warning.
7. **An option whose value is forgotten takes the first capture.** `stitch --out c*` replaces `c1`
   with the clean stream of `c2`, and `stitch --omit *.sse` leaves the first capture unread. Neither
   is refused. Many commands do this, but a capture can't be made again.
