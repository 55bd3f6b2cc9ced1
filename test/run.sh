#!/bin/sh
# Tests the output and exit codes of the built program, $PROGRAM. It runs in an empty folder.
set -eu

# Runs a command, saves what it prints in the files out and err, and checks its exit code.
expect_exit() {
  expected_code=$1
  shift
  code=0
  "$@" > out 2> err || code=$?
  if [ "$code" != "$expected_code" ]; then
    echo "$*: expected exit code $expected_code, but got $code: $(cat err)"
    exit 1
  fi
}

expect_text() {
  grep -qF -- "$2" "$1" || { echo "expected '$2' in $1, but got: $(cat "$1")"; exit 1; }
}

printf 'a\nb\nc\n' > old
printf 'a\nx\nc' > new
expect_exit 0 "$PROGRAM" diff old old
expect_exit 1 "$PROGRAM" diff old new
expect_text out '@@ -1,3 +1,3 @@'
mv out report
expect_exit 0 "$PROGRAM" apply old report -o rebuilt
cmp new rebuilt

# The report isn't overwritten, under any two of its names.
cp report saved
ln saved hard
ln -s saved soft
for from in - /dev/stdin saved hard soft; do
  for to in saved ./saved hard soft; do
    expect_exit 2 "$PROGRAM" apply old "$from" -o "$to" < saved
    expect_text err '--out would overwrite the report'
    cmp report "$to"
  done
done

# The old file may be, even if it comes from standard input.
cp old saved
expect_exit 0 "$PROGRAM" apply - report -o saved < saved
cmp new saved

# An input may be a pipe.
cat new | expect_exit 1 "$PROGRAM" diff old /dev/stdin
expect_text out '+x'

# So may both, even if one program fills the second before it opens the first.
mkfifo first second
seq 100000 > long
timeout 60 sh -c 'cat long > second; sed 7d long > first' &
expect_exit 1 timeout 60 "$PROGRAM" diff first second -U0
wait
expect_text out '@@ -6,0 +7 @@'

# One of the two may be standard input, and there may be only one thread.
timeout 20 tee second < long | sed 7d | expect_exit 1 timeout 20 "$PROGRAM" diff - second -U0 -j1
expect_text out '@@ -6,0 +7 @@'

# One pipe can't be both inputs, since each would get only some of its bytes.
cat long | expect_exit 2 "$PROGRAM" diff /dev/stdin /dev/stdin

expect_exit 2 "$PROGRAM" diff old missing
expect_text err 'no such file or folder'

# A report that couldn't be written mustn't look like one that was.
if [ -e /dev/full ]; then
  expect_exit 2 sh -c '"$PROGRAM" diff old new > /dev/full'
fi

expect_exit 0 "$PROGRAM" --help
expect_text out usage
