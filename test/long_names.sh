#!/bin/sh
# Runs the built program, $PROGRAM, on items whose names have thousands of ampersands.
set -eu
. "$(dirname "$0")/helpers.sh"

# Prints that many copies of a word, joined by ampersands.
parts() {
  awk -v word="$1" -v n="$2" 'BEGIN { while (--n) printf "%s & ", word; printf "%s", word }'
}

# expect_in_a_second TITLE CODE TEXT
# Runs the file `sheet`. The limit is on processor time, so that a busy machine doesn't fail it.
expect_in_a_second() {
  echo "$1"
  expect_run "$2" "$3" sh -ec 'ulimit -t 1; exec "$PROGRAM" sheet'
}

cat > sheet <<END
trade T
item a: nr
item $(parts a 2000): nr
add $(parts a 2001): 1
END
expect_in_a_second 'a list one part longer than a name' 1 'more than one list'

# The name matches the list everywhere, or all but its first, middle or last part does.
for name in "$(parts a 4000)" "b & $(parts a 3999)" "$(parts a 2000) & b & $(parts a 1999)" \
  "$(parts a 3999) & b"; do
  printf 'trade T\nitem a: nr\nitem c: nr\nitem %s: nr\n' "$name" > items
  { cat items; echo "add c & $name: 7"; } > sheet
  case "$name" in
    *b*) expect_in_a_second 'a long name in a list' 0 '7  nr' ;;
    *) expect_in_a_second 'a long name that is also a list' 1 'more than one list' ;;
  esac

  { cat items; echo "add $(parts a 8000) & z: 1"; } > sheet
  expect_in_a_second 'an unknown word after a long list' 1 "declares 'z'"
  { cat items; echo "add $(parts z 8000) & a: 1"; } > sheet
  expect_in_a_second 'a long list of unknown words' 1 "declares 'z"
done

# Names of every length up to 100 parts.
{
  echo 'trade T'
  for n in $(seq 100); do echo "item $(parts a "$n"): nr"; done
  echo "add $(parts a 4000): 1"
} > sheet
expect_in_a_second 'names within names' 1 'more than one list'

# A long name costs nothing to a list that doesn't use it.
{
  printf 'trade T\nitem %s: nr\n' "$(parts a 100000)"
  seq 30000 | sed 's/.*/item I&: nr/'
  echo "add $(seq -s ' & ' -f 'I%g' 30000): 7"
} > sheet
expect_in_a_second 'a long list of other items' 0 'I30000'
