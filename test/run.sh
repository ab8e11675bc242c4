#!/bin/sh
# Tests the output and exit codes of the built program, $PROGRAM. It runs in an empty folder.
set -eu

# Runs a command, saves what it prints in the files out and err, and checks its exit code.
expect_exit() {
  expected_code=$1
  shift
  code=0
  "$@" > out 2> err || code=$?
  if [ "$code" != "$expected_code" ]; then
    echo "$*: expected exit code $expected_code, but got $code: $(cat err)"
    exit 1
  fi
}

expect_text() {
  grep -qF -- "$2" "$1" || { echo "expected '$2' in $1, but got: $(cat "$1")"; exit 1; }
}

printf 'trade Concrete\nitem Slab: m3\nadd Slab: 6 m x 3 m x 150 mm\n' > sheet
printf 'Concrete\n  Slab    2.700  m3\n' > expected
expect_exit 0 "$PROGRAM" sheet
diff expected out

if [ -c /dev/full ]; then
  expect_exit 3 sh -c '"$PROGRAM" sheet > /dev/full'
  expect_text err 'the output is incomplete'
fi

# A link is the same sheet, and a copy is another one.
cp sheet copy
ln sheet hard_link
ln -s sheet soft_link
expect_exit 0 "$PROGRAM" sheet copy
expect_text out '5.400  m3'
for link in hard_link soft_link; do
  expect_exit 2 "$PROGRAM" sheet copy "$link"
  expect_text err "$link is given twice"
  test ! -s out
done

# It's still the same sheet if it's edited during the run. Here that's when the pipe is opened.
mkfifo pipe
{ echo '// checked' >> copy; } > pipe &
editor=$!
trap 'kill "$editor" 2> /dev/null || true' EXIT
expect_exit 2 "$PROGRAM" copy pipe copy
expect_text err 'copy is given twice'
test ! -s out

echo 'add Slab: 6 m x 3 m' >> sheet
expect_exit 1 "$PROGRAM" sheet
expect_text err 'sheet:4: this row is an area'
test ! -s out

expect_exit 2 "$PROGRAM" missing
expect_text err 'no such file or folder'

expect_exit 0 "$PROGRAM" --help
expect_text out usage
