#!/bin/sh
# Runs the built program, $PROGRAM, on a long sheet, a wide one, a deep one and many alike, and on
# the longest chains, sums and lists of items.
set -eu
. "$(dirname "$0")/helpers.sh"

# Compares the bill's last line, with its padding removed.
expect_total() {
  "$PROGRAM" "$1" > bill
  last=$(tail -n 1 bill | tr -s ' ')
  [ "$last" = " $2" ] || { echo "$1: expected '$2', but got '$last'"; exit 1; }
}

printf 'trade Plastering\nthreshold 0.5 m2\nitem Plaster: m2\n' > rules

# 300,000 rows. Each room comes to 3 x (45.36 - 1.89) m2.
cp rules long
awk 'BEGIN {
  for (room = 0; room < 100000; room++) {
    print "repeat Floors: 3"
    print "add Plaster: 4 x 4.2 m x 2.7 m"
    print "deduct Plaster: 900 mm x 2.1 m"
    print "deduct Plaster: 20 x 200 mm x 200 mm"
    print "end"
  }
}' >> long
expect_total long 'Plaster 13041000.00 m2'
"$PROGRAM" --workings long > workings
[ "$(wc -l < workings)" -eq 300002 ]

awk 'BEGIN {
  for (n = 1; n <= 50000; n++) print "trade T" n "\nitem I" n ": nr\nadd I" n ": " n
}' > wide
expect_total wide 'I50000 50000 nr'

# One row for 100,000 items, of which every other one has an ampersand in its own name.
awk 'BEGIN {
  print "trade Ironmongery"
  for (n = 1; n <= 50000; n++) print "item Nuts " n " & bolts: nr\nitem Washers " n ": nr"
  printf "add Nuts 1 & bolts & Washers 1"
  for (n = 2; n <= 50000; n++) printf " & Nuts %d & bolts & Washers %d", n, n
  print ": 7"
}' > shared
expect_total shared 'Washers 50000 7 nr'
[ "$(grep -c ' 7  nr$' bill)" -eq 100000 ]

# The deepest nesting allowed, which comes to 2 to the power 100.
cp rules deep
awk 'BEGIN {
  for (n = 0; n < 100; n++) print "repeat Halves: 2"
  print "add Plaster: 1 m2"
  for (n = 0; n < 100; n++) print "end"
}' >> deep
expect_total deep 'Plaster 1267650600228229401496703205376.00 m2'

# A copy of one sheet for each room. Comparing every pair of them would take many minutes.
mkdir rooms
awk 'BEGIN {
  for (room = 0; room < 20000; room++) {
    sheet = "rooms/" room
    print "add Plaster: 1 m2" > sheet
    close(sheet)
  }
}'
timeout 60 "$PROGRAM" rules rooms/* > bill || { echo "rooms: failed or took a minute"; exit 1; }
grep -q 'Plaster  *20000.00  m2$' bill

# The longest chain, with the deepest brackets on each line. Written out, it has 2 to the power 99
# terms.
cp rules chain
awk 'BEGIN {
  for (n = 0; n < 100; n++) { opens = opens "("; closes = closes ")" }
  print "add Plaster: [L100] x 1 m"
  for (n = 100; n > 1; n--) print "let L" n ": " opens "[L" (n - 1) "] + [L" (n - 1) "]" closes
  print "let L1: 1 m"
}' >> chain
expect_total chain 'Plaster 633825300114114700748351602688.00 m2'

# One name that's the sum of 100,000 others, which are given after it.
cp rules names
awk 'BEGIN {
  printf "add Plaster: [Girth] x 1 m\nlet Girth: (0 m"
  for (n = 1; n <= 100000; n++) printf " + [Wall %d]", n
  print ")"
  for (n = 1; n <= 100000; n++) print "let Wall " n ": " n " mm"
}' >> names
expect_total names 'Plaster 5000050.00 m2'

# What's far beyond the limits is a mistake like any other, and doesn't use up the stack.
awk 'BEGIN { for (n = 1; n < 100000; n++) print "let N" n ": [N" (n + 1) "]" }' > links
{ cat links; echo 'let N100000: 1'; } > too_long
expect_run 1 'too_long:99900: names can be built on names in chains of at most 100' \
  "$PROGRAM" too_long
{ cat links; echo 'let N100000: [N1]'; } > circle
expect_run 1 "circle:100000: 'N100000' depends on itself" "$PROGRAM" circle
awk 'BEGIN { printf "let A: "; for (n = 0; n < 1000000; n++) printf "(" }' > too_deep
expect_run 1 'too_deep:1: brackets can be nested at most 100 deep' "$PROGRAM" too_deep
