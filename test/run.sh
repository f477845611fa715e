#!/bin/sh
# Tries the built program, $PROGRAM, on real files and pipes. It runs in an empty folder.
# An output that leads to a capture or to the other output is left to outputs.py.
set -eu

# Runs a command, saves what it prints in the files out and err, and checks its exit code.
expect_exit() {
  expected_code=$1
  shift
  code=0
  "$@" > out 2> err || code=$?
  if [ "$code" != "$expected_code" ]; then
    echo "$*: expected exit code $expected_code, but got $code: $(cat err)"
    exit 1
  fi
}

expect_text() {
  grep -qF -- "$2" "$1" || { echo "expected '$2' in $1, but got: $(cat "$1")"; exit 1; }
}

printf 'id: 1\ndata: a\n\nid: 2\ndata: cu' > first
printf 'id: 1\r\ndata: a\r\n\r\nid: 2\r\ndata: b\r\n\r\n' > second
printf 'id: 1\ndata: a\n\nid: 2\ndata: b\n\n' > expected
expect_exit 0 "$PROGRAM" first second
diff expected out
expect_text err 'Should have requested Last-Event-ID "1"'

cat second | expect_exit 0 "$PROGRAM" first /dev/stdin
diff expected out

expect_exit 0 "$PROGRAM" first second --out clean --report /dev/stdout
diff expected clean
expect_text out 'In all, 3 events: 2 kept, 1 replayed'

expect_exit 0 "$PROGRAM" first second --out /dev/null --report report
expect_text report 'In all, 3 events: 2 kept, 1 replayed'

expect_exit 0 "$PROGRAM" first second --out /dev/null --report /dev/null

# This is how a shell passes <(command) and >(command).
cat second | "$PROGRAM" first /dev/fd/3 --out /dev/fd/4 --report piped-report 3<&0 4>&1 | cat > piped
diff expected piped
expect_text piped-report 'In all, 3 events'

# A value that looks like a capture is refused however it's given, even through a link.
cp first c1
cp second c2
ln -s c1 c0
for words in '--out c?' '-r c?' '--omit c?' '--omit=c0 c2' '-oc0 c2' '--report=c0 c2 -r new'; do
  expect_exit 2 "$PROGRAM" $words
  expect_text err '"c0" looks like a capture'
  cmp c1 first
  [ ! -s out ]
done

# A pipe isn't a capture that could be lost, and a TYPE needn't be a possible name.
mkfifo pipe1
cp first pipe2
for type in pipe1 "pipe$(printf '%09000d' 1)" http://example/1 /dev/zero; do
  expect_exit 0 "$PROGRAM" "--omit=$type" pipe2
  head -n 1 err | grep -q '^Connection 1'
done

# A full disk is an error, whichever output it stops.
if [ -c /dev/full ]; then
  expect_exit 3 sh -c '"$PROGRAM" first second > /dev/full'
  expect_text err 'the disk is full'
  expect_exit 3 sh -c '"$PROGRAM" first second 2> /dev/full'
  diff expected out
fi

# A client sees the byte FF as U+FFFD. An argument has it escaped as U+10FEFF, which is another type.
printf 'event: \377\ndata: invalid\n\nevent: \364\217\273\277\ndata: private\n\n' > odd
expect_exit 0 "$PROGRAM" --omit "$(printf '\377')" odd
expect_text err '2 kept, 0 replayed, 0 omitted'
expect_exit 0 "$PROGRAM" --omit "$(printf '\357\277\275')" odd
printf 'event: \364\217\273\277\ndata: private\n\n' | diff - out
expect_exit 0 "$PROGRAM" --omit "$(printf '\364\217\273\277')" odd
printf 'event: \357\277\275\ndata: invalid\n\n' | diff - out

expect_exit 2 "$PROGRAM" missing
expect_text err 'no such file or folder'

expect_exit 0 "$PROGRAM" --help
expect_text out usage
