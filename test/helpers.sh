# The checks that the scripts in this folder share.

# expect_run CODE TEXT COMMAND...
# Runs a command, and saves what it prints in the files out and err. It has to exit with CODE. If
# that's 0, TEXT has to be in its output. Otherwise TEXT has to be in its error, with no output.
expect_run() {
  expected_code=$1
  expected_text=$2
  shift 2
  code=0
  "$@" > out 2> err || code=$?
  [ "$code" = "$expected_code" ] || fail_showing err "$*: exit code $code, not $expected_code"
  if [ "$code" = 0 ]; then
    grep -qF -- "$expected_text" out || fail_showing out "$*: no '$expected_text' in the output"
  else
    grep -qF -- "$expected_text" err || fail_showing err "$*: no '$expected_text' in the error"
    [ ! -s out ] || fail_showing out "$*: it failed, but has output"
  fi
}

# fail_showing FILE MESSAGE
fail_showing() {
  echo "$2: $(head -c 200 "$1")"
  exit 1
}
