# stitch

A live dashboard that reads server-sent events may reconnect all day. Each time, an event can be cut
off, and the server can send old ones again. `stitch` shows what the dashboard really received.

You give it one *capture* per connection, which is the body of the response as `curl -N` saves it. It
joins them into one *clean stream* without the replays, and writes a *report* of which events were
replayed and which `Last-Event-ID` each reconnection should have requested. With `--omit` it leaves
out the types of event that you don't want, and with `--gaps` it reports the numbered events that
never arrived.

Which events the clean stream has, which IDs to request and which numbers count as missing are all
proved. The report's text, and that the outputs reach their files, are only tested. The last three
sections say just how far each goes.

## Running it

Build it from the top of this project, and name the captures, oldest first.

    stet build -o tmp/stitch
    tmp/stitch examples/1.sse examples/2.sse --out tmp/clean.sse

That saves the five events that the dashboard should have seen in tmp/clean.sse, and prints this
report.

    Connection 1: "examples/1.sse"
      Should have requested no Last-Event-ID
      Received 2 events: 2 kept, 0 replayed
      Line 11: cut off before its blank line, and not delivered
    Connection 2: "examples/2.sse"
      Should have requested Last-Event-ID "2", after 3000 ms
      Received 4 events: 3 kept, 1 replayed
      Line 3: discarded ID "2", a replay of connection 1, line 6
    In all, 6 events: 5 kept, 1 replayed
    The next connection should request Last-Event-ID "3", after 3000 ms

The stream goes to standard output or `--out FILE`, and the report to standard error or
`--report FILE`. If both lead to one pipe, it gets the stream and then the report.

Once both are written, the exit code is 1 if `--gaps` lists anything as missing, and otherwise 0.
It's 2 for a wrong command line, a capture that can't be read or an output that's refused, and 3 if
an output can't be written. If the reader of standard output goes away, as `| head` does, it's 141
and there's no report.

## What the clean stream keeps

It has each event that got its closing blank line, in the order that they arrived, apart from replays.

- **A replay** has an `id` line of its own that isn't empty, and the same ID, type and data as an
  earlier such event. An old ID on other content is kept, and reported.
- **An event with no `id` line** inherits the last ID and never counts as a replay, even in the
  middle of one, since nothing shows whether it's old or new.
- **The clean stream** has LF endings, and no comments or `retry` lines. The report has the delay.
  A block with only an `id` appears where a later event, or the next connection, depends on that ID.
  So a clean stream can stand in for its captures anywhere in a later run, which writes the same
  stream. That run's report lacks their replays, cut-off events and retry delay.

## Saving captures

**A file is one connection,** so don't append several to one, as `curl -N URL >> all` in a loop does.
If a connection ends in `id: 3`, `data: cu` and the next begins with `id: 4`, `data: d`, the file
reads as an event 3 with the data lines `cuid: 4` and `d`. That event was never sent, and event 4 is
lost. The file can't show where a connection ended, so there's no warning.

This loop saves each connection to its own file. The names have a fixed width and are in UTC, so
they sort in order unless the clock is set back.

    mkdir -p captures
    set -C  # Never replace a capture.
    while true; do
      curl -sN "$URL" > "captures/$(date -u +%Y%m%d-%H%M%S).sse"
      sleep 1
    done

Then run `tmp/stitch captures/*.sse --out clean.sse`.

## Leaving out pings, or any other type

`--omit TYPE` leaves the events of that type out of the clean stream. Repeat it to omit several.

    tmp/stitch --omit ping examples/*.sse --out tmp/clean.sse

Each `Received` line and the `In all` line then end with a third count, even when it's 0. The examples
have one ping, so this run's total is:

    In all, 10 events: 8 kept, 1 replayed, 1 omitted

TYPE has to match an event's whole type exactly, as a client sees it. So `ping` doesn't match `Ping`
or `ping2`, a comma is just part of the name, and `message` also matches an event that names no
type. Naming a type twice, or one that never comes, is fine. An empty TYPE is a wrong command line.

- **A replay** is counted and reported as a replay, whatever its type. Any other delivered event of
  a named type counts as omitted, and gets no `kept ID` line. A cut-off event is reported as usual,
  and isn't counted.
- **An omitted event's ID still counts.** It's requested if it was the last, and `--gaps` checks it.
  If a kept event inherits it, or it's the last of all, the stream has it in a block with only an
  `id`, which gives a client no event.
- **A clean stream made with `--omit`** can stand in for its captures only in a run that omits those
  types too. `--gaps` on such a stream takes the omitted numbers for missing ones.

## Finding events that never arrived

`--gaps` is for servers that number their events one by one.

    tmp/stitch --gaps examples/*.sse --out tmp/clean.sse

The third example has the IDs 4, 8, 5 and 9. So this run exits with 1, and its report ends:

    Connection 3: "examples/3.sse"
      Should have requested Last-Event-ID "3", after 3000 ms
      Received 4 events: 4 kept, 0 replayed
      Line 5: skipped IDs 5 to 7
      Line 10: ID 5 came late
    In all, 10 events: 9 kept, 1 replayed
    Missing IDs 6 to 7, skipped at connection 3, line 5
    Events checked: 8 of 10. IDs missing: 2
    To recover, request Last-Event-ID "5"
    The next connection should request Last-Event-ID "9", after 3000 ms

The summary of what's missing goes between `In all` and the last line.
`To recover` appears only if the last count has something missing. It gives the ID just below that
count's lowest missing number, spelled as the count first received it. The clean stream is the same
as without `--gaps`, so a late event stays where it arrived. A gap's width costs nothing, and a day
with every other event late takes about two seconds.

`--gaps` checks each delivered event, whether kept, replayed or omitted, whose own ID is 1 to 18
ASCII digits, so `007` is number 7. Nothing else affects it.

The first checked event begins a *count*, which carries across connections. For each later one, the
first row that fits applies, and its words go among the connection's findings.

| The event | What happens | The finding |
|-|-|-|
| Its number is at least the count's highest | It's the highest, and any between go missing | `skipped IDs 3 to 6` |
| Its number is missing from this count | It no longer is | `ID 4 came late` |
| It's a replay | Nothing | |
| Any other | A new count begins, and what earlier ones were missing stays missing | `the count starts again at 1` |

**What the captures can't show**
- **A restart can't always be told from a late event.** If a server restarts at a number that's
  missing, that passes for a late event and hides the loss. A restart at the highest number or above
  isn't noticed, and nor is one for as long as its events look like replays.
- **A late event can pass for a restart,** if it's below the count's first number. So can an old
  event that's resent with other data. After IDs 5, 3 and 6, the new count lists 4 to 5 as missing,
  although the old count had 5.
- **A loss before a count's first event, or after its last, doesn't show.** So exit code 0 doesn't
  mean that every event arrived, and it's also what you get if no event was checked.
- **The check needs the original captures.** A clean stream lacks their replays, which can move a
  count on or fill its gaps, so checking one can give a different answer.

## Other limits

- **The history is held in memory.** A day at ten events a second (60 MB) takes about a second and
  500 MB. Shorter events take more for their size, and the shortest over 30 times as much.
- **`*.sse` picks up an old clean stream as a capture.** After `stitch *.sse --out clean.sse`, a later
  `stitch *.sse` reads `clean.sse` too. Its events with no ID come out twice, and the next connection
  may be told to request an old ID. There's no warning, so keep the captures in a folder of their own.
- **Ctrl-C during a save leaves a hidden partial copy,** such as `.clean.sse.….saving~`, which can be
  as large as the output. The next save to that name removes it. The output itself is unharmed, since
  it's replaced whole or not at all.

## Slips that it catches, and what it misses

Two names are *alike* if, as typed, they differ, but only in their numbers, as `c1` and `c10` do. A
number is a run of ASCII digits, of any length. So `c1` isn't alike with `c`, `d2` or `./c2`.

**A forgotten value.** In `stitch --out c*`, the first capture becomes the option's value. So a value
of `--out`, `--report` or `--omit` is refused if it and some capture are both regular files, their
names are alike, and the value's sorts first, byte by byte. The exit code is 2, and nothing is written
but the error. `stitch day1.sse new.sse --out day2.sse` can still be repeated.
- It misses a first capture whose name isn't alike with another's, as in `--out mon.sse tue.sse`, or
  doesn't sort before one. Some shells sort `c10.sse` before `c1.sse`, for example. That capture is
  then replaced, or left unread.
- It can refuse a value that you meant, as in a second run of `stitch day9.sse --out day10.sse`.
  Write `./day10.sse`, or pad the numbers.

**Captures out of order.** A shell's `*` puts `10.sse` before `2.sse`. The order that you give is
always kept, but a capture is suspect if its name and the previous capture's are alike, and at the
first number that's spelled differently, its own is lower and has fewer digits. For the first suspect
only, the report has this line just before `In all`, and nothing else changes:

    The captures may be out of order: "2.sse" comes after "10.sse"

- It misses numbers of the same width in the wrong order, as in `c63 c62` or in dates that begin with
  the day, and neighbours that aren't alike, as in `apr1 mar9`.
- It also warns of an order that you meant, as when the numbers start again.

**An error that would go into a capture.** If standard error leads to a regular file that's one of the
captures, as in `stitch a b 2>> a`, no error is printed. The exit code is the same as ever, and is the
only sign of a failure.
- It misses a command line that can't be understood, such as one with an unknown option, whose error
  is printed wherever standard error leads. Likewise `--help` prints wherever standard output does.
- It misses a capture that isn't named as one, so `stitch --out c* 2>> c1` adds its error to `c1`. It
  also misses one that can't be looked up, as when the command may open almost no files.
- The shell's `>` and `2>` empty their file before the command starts. So `stitch all new > all` is
  refused too late to save `all`, where `--out all` is refused in time.

## What's proved

The proofs go by a statement of the WHATWG format in src/standard.stet, and of a client in
src/client.stet. Neither shares code with the decoder or the writer. The rule for `--gaps` is stated
apart from its code too, in src/counting.stet.

The command decodes each capture, joins them into one *history* in memory, and makes the clean
stream and the report from that. A *replay* is as defined above, so a new event with the same ID,
type and data as an old one counts as one, and is left out.

**Decoding**
- Any capture decodes to just the events, IDs and retry delay that the format gives it.
- An event that gets its blank line is delivered in its place, with the ID, type and data lines that
  were sent. If it has no `id` line, it gets no ID of its own.
- An event that's cut off before its blank line is never delivered, and its ID doesn't count.
- Which line endings a capture has, in any legal mix of LF, CR and CR LF, makes no difference to
  what's decoded.

**Joining**
- Every capture on the command line is read once and joined, in the order given.
- The history keeps every decoded event in order, apart from replays and the types that `--omit`
  names.
- An event that inherits its ID is never taken for a replay. No event with a nonempty ID of its own
  is kept twice.
- Each connection's numbers of events received, replayed and omitted are exact for its capture, and
  the rest are just those kept. So each event is counted once.
- The ID to request, for each connection and for the next one, is the last ID in the captures before
  it.

**Writing**
- A client that reads the clean stream gets the events that it would have got from the captures,
  in order, less the replays and the named types. Each has the type, data and ID that it had, even
  an inherited one, and the client ends with the same last ID.
- That client gets no event of a type that `--omit` names.
- The clean stream says just what the history does, even to a client that already has a last ID from
  another stream.
- The clean stream and the report are both made from the whole history. A run whose command line is
  accepted exits with 0 or 1 only if both were finished, and no write failed.
- No file is saved but `--out` and `--report`, and each only after the run-time check below.

**Gaps**
- Gaps are looked for just when `--gaps` is given. The delivered events are put into counts by the
  table above.
- Between a count's first number and its highest, each number was either delivered in that count or
  is in exactly one of the count's missing ranges, and never both. No other number is in one, and
  the numbers just below and just above each range were delivered. A count isn't always one run of
  the server, so "What the captures can't show" still applies.
- There's an ID to recover from just when the last count has something missing. It's the number just
  below the lowest missing one, with as many digits as it first had in that count.
- A run that writes both outputs exits with 1 if any count has a missing range, and otherwise with
  0. No failure gives 1.
- What's proved of joining and writing holds with `--gaps` too, so it can't change or move an event.

**Where the proofs stop.** They cover the clean stream's bytes until they're handed over to be saved
or printed. They cover the IDs, numbers of events and missing ranges that the report is made from,
but not its text. They trust Stet's library to read the command line, read and save files, and
repair invalid UTF-8. They say nothing of a run that runs out of memory.

## What's checked at run time

Before each output is written, the command checks that neither would go to a capture or replace the
other, whether an option names its file or the shell redirects it. It's proved that no pair is
skipped, except that two printed outputs may share a file. It's also proved that:
- Nothing is read or written until every option's value has been checked against every capture.
- Once the command line is understood, the command prints an error of its own only after it has
  looked for standard error among the captures, and not found it.
- The report's file is opened separately only if it was found not to be the stream's pipe, or both
  outputs are printed.

Telling whether names are alike and which sorts first is only tested. So is telling where an output
or standard error leads, and whether two names are one file or pipe, and only on Linux.

## What's only tested

- **The report's text:** the IDs and counts as they're printed, the totals, the lists of replays and
  reused IDs, the line numbers, and carrying the retry delay across connections.
- **That the report tells you of each cut-off event,** and of captures that may be out of order.
- **That one pipe gets the stream and then the report.**
- **That the messages of Stet's runtime stay out of a capture.** The one for running out of memory
  was only tried by hand.
- **That an empty TYPE is refused,** and that `--omit` leaves the report's other lines alone.
- **What `--gaps` prints:** the findings, that each missing range gets its line, their order and
  places, the two totals, and the ID to recover from.
- **That `--gaps` leaves the report's other lines alone,** and the stream the same byte for byte.
- **That the clean stream's bytes reach the file or standard output,** and that a save is all or
  nothing.
- **That a run with good captures and outputs succeeds.** It's only proved that a failure comes from
  the command line, a failed read, or the steps that check and write the outputs.
- **That a clean stream can stand in for its captures.**

The tests are of three kinds, besides the plain examples.
- **Slow models** of a browser, the report, `--gaps` and the rules about names share no code with the
  program. It's compared with them on generated captures, with and without `--gaps` and `--omit`, on
  a sample that's cut at every byte, and on every pair of short names.
- **A simulated machine** runs the whole command, in src/main.tests and src/main_*.tests. It also
  fills the disk, cuts the power during a save, and has two runs save at once.
- **The scripts in test/** run the built program on real files, links, pipes and redirections, and on
  whole days of traffic in the shapes that could make it slow.

To check a change, run `stet prove --thorough` and then `stet test --thorough --scripts`. NOTES.md has
the rules that it must keep.
