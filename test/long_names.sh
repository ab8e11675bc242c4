#!/bin/sh
# Runs the built program, $PROGRAM, on items whose names have thousands of ampersands.
set -eu

# Prints that many copies of a word, joined by ampersands.
parts() {
  awk -v word="$1" -v n="$2" 'BEGIN { while (--n) printf "%s & ", word; printf "%s", word }'
}

# Runs the file `sheet`, and checks its exit code and a piece of what it prints. The limit is on
# processor time, so that a busy machine doesn't fail it.
expect_in_a_second() {
  code=0
  (ulimit -t 1; exec "$PROGRAM" sheet) > printed 2>&1 || code=$?
  [ "$code" = "$2" ] && grep -qF "$3" printed || {
    echo "$1: exit code $code: $(head -c 200 printed)"
    exit 1
  }
}

cat > sheet <<END
trade T
item a: nr
item $(parts a 2000): nr
add $(parts a 2001): 1
END
expect_in_a_second 'a list one part longer than a name' 1 'more than one list'
