#!/bin/sh
# Runs the built program, $PROGRAM, on a long sheet, a wide one, a deep one and many alike.
set -eu

# Compares the bill's last line, with its padding removed.
expect_total() {
  "$PROGRAM" "$1" > bill
  last=$(tail -n 1 bill | tr -s ' ')
  [ "$last" = " $2" ] || { echo "$1: expected '$2', but got '$last'"; exit 1; }
}

printf 'trade Plastering\nthreshold 0.5 m2\nitem Plaster: m2\n' > rules

# 300,000 rows. Each room comes to 3 x (45.36 - 1.89) m2.
cp rules long
awk 'BEGIN {
  for (room = 0; room < 100000; room++) {
    print "repeat Floors: 3"
    print "add Plaster: 4 x 4.2 m x 2.7 m"
    print "deduct Plaster: 900 mm x 2.1 m"
    print "deduct Plaster: 20 x 200 mm x 200 mm"
    print "end"
  }
}' >> long
expect_total long 'Plaster 13041000.00 m2'
"$PROGRAM" --workings long > workings
[ "$(wc -l < workings)" -eq 300002 ]

awk 'BEGIN {
  for (n = 1; n <= 50000; n++) print "trade T" n "\nitem I" n ": nr\nadd I" n ": " n
}' > wide
expect_total wide 'I50000 50000 nr'

# The deepest nesting allowed, which comes to 2 to the power 100.
cp rules deep
awk 'BEGIN {
  for (n = 0; n < 100; n++) print "repeat Halves: 2"
  print "add Plaster: 1 m2"
  for (n = 0; n < 100; n++) print "end"
}' >> deep
expect_total deep 'Plaster 1267650600228229401496703205376.00 m2'

# A copy of one sheet for each room. Comparing every pair of them would take many minutes.
mkdir rooms
awk 'BEGIN {
  for (room = 0; room < 20000; room++) {
    sheet = "rooms/" room
    print "add Plaster: 1 m2" > sheet
    close(sheet)
  }
}'
timeout 60 "$PROGRAM" rules rooms/* > bill || { echo "rooms: failed or took a minute"; exit 1; }
grep -q 'Plaster  *20000.00  m2$' bill
