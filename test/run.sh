#!/bin/sh
# Tests the output and exit codes of the built program, $PROGRAM. It runs in an empty folder.
set -eu
. "$(dirname "$0")/helpers.sh"

printf 'trade Concrete\nitem Slab: m3\nadd Slab: 6 m x 3 m x 150 mm\n' > sheet
printf 'Concrete\n  Slab    2.700  m3\n' > expected
expect_run 0 Slab "$PROGRAM" sheet
diff expected out

if [ -c /dev/full ]; then
  expect_run 3 'the output is incomplete' sh -c '"$PROGRAM" sheet > /dev/full'
fi

# A link is the same sheet, and a copy is another one.
cp sheet copy
ln sheet hard_link
ln -s sheet soft_link
expect_run 0 '5.400  m3' "$PROGRAM" sheet copy
for link in hard_link soft_link; do
  expect_run 2 "$link is given twice" "$PROGRAM" sheet copy "$link"
done

# It's still the same sheet if it's edited during the run. Here that's when the pipe is opened.
mkfifo pipe
{ echo '// checked' >> copy; } > pipe &
editor=$!
trap 'kill "$editor" 2> /dev/null || true' EXIT
expect_run 2 'copy is given twice' "$PROGRAM" copy pipe copy

echo 'add Slab: 6 m x 3 m' >> sheet
expect_run 1 'sheet:4: this row is an area' "$PROGRAM" sheet

expect_run 2 'no such file or folder' "$PROGRAM" missing

expect_run 0 usage "$PROGRAM" --help
