#!/bin/sh
# Tests the output and exit codes of the built program, $PROGRAM. It runs in an empty folder.
set -eu

# Runs a command, saves what it prints in the files out and err, and checks its exit code.
expect_exit() {
  expected_code=$1
  shift
  code=0
  "$@" > out 2> err || code=$?
  if [ "$code" != "$expected_code" ]; then
    echo "$*: expected exit code $expected_code, but got $code: $(cat err)"
    exit 1
  fi
}

expect_text() {
  grep -qF -- "$2" "$1" || { echo "expected '$2' in $1, but got: $(cat "$1")"; exit 1; }
}

mkdir listings
printf '192.168.1.9 d0:73:d5:00:00:01\n192.168.1.10 d0:73:d5:00:00:02\n' > listings/2026-11-01.txt
cp listings/2026-11-01.txt listings/2026-11-03.txt
printf '192.168.1.10 d0:73:d5:00:00:01\n192.168.1.9 d0:73:d5:00:00:02\n' > listings/2026-11-09.txt
scene='[K\374che]\r\nsaved=2026-11-02\r\nbulb=%s on # was 192.168.1.9\r\nbulb=%s off'
printf "$scene" 192.168.1.9 192.168.1.10 > scenes.ini
printf "$scene" 192.168.1.10 192.168.1.9 > expected

expect_exit 2 "$PROGRAM" listings scenes.ini --out fixed
expect_text err --first-run
test ! -e fixed
test ! -e listings/repairs.json

expect_exit 0 "$PROGRAM" --first-run listings scenes.ini --out fixed
cmp expected fixed/scenes.ini
expect_text fixed/history.txt '2026-11-09: 192.168.1.10'

# An output that's a link to an input isn't written through.
mkdir linked
for input in scenes.ini listings/2026-11-01.txt; do
  cp "$input" kept
  ln -sf "../$input" linked/history.txt
  expect_exit 2 "$PROGRAM" listings scenes.ini --out linked
  cmp kept "$input"
done

# Nor is a link to another file there, which repairs.json wouldn't know to have been written.
for output in scenes.ini history.txt; do
  rm -f linked/*
  ln -s other "linked/$output"
  expect_exit 3 "$PROGRAM" listings scenes.ini --out linked
  test ! -e linked/other
done

# Nor is one that reaches an input through a folder that the run would make.
cp scenes.ini kept
for out in new/.. new/../listings; do
  expect_exit 2 "$PROGRAM" listings scenes.ini --out "$out"
  cmp kept scenes.ini
  test ! -e listings/scenes.ini
done

# Another scene file of the user's is kept, however its folder is named.
cp scenes.ini other.ini
ln -s . here
for out in . here fixed/.. new/..; do
  expect_exit 2 "$PROGRAM" listings other.ini --out "$out"
  expect_text err scenes.ini
  cmp kept scenes.ini
done

# A run's own output is known by any name.
expect_exit 0 "$PROGRAM" listings other.ini --out "$PWD/here/fixed/"

# A scene file is known by its real path, however it's named, so no mix of edits swaps it back.
LC_ALL=C sed 's/\[.*\]/[Night]/; s/11-02/11-02 12:00/; s/ off/ dim/' expected > scenes.ini
ln -s scenes.ini link.ini
expect_exit 1 "$PROGRAM" listings link.ini --out fixed
cmp scenes.ini fixed/scenes.ini

# A pipe has no such path.
cat expected | expect_exit 0 "$PROGRAM" listings /dev/stdin --out fixed
cmp expected fixed/scenes.ini

expect_exit 2 "$PROGRAM" missing scenes.ini --out fixed
expect_text err 'no such file or folder'

expect_exit 0 "$PROGRAM" --help
expect_text out usage
expect_text out --skip-damaged
