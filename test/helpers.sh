# What the scripts of large runs share. Each runs the built program, $PROGRAM, in an empty folder.
# A shape's script is the file `steps`, its store is `db`, and what it printed is in `out`.
set -eu

failures=0
current_shape='before the first shape'

# Names the shape that the next commands are about, and gives it a new store.
shape() { current_shape=$1; rm -rf db; }
shape_on_same_store() { current_shape=$1; }

# Reports a failure of the current shape. The script goes on, and fails as it ends.
fail() {
  echo "$current_shape: $1"
  failures=$((failures + 1))
}

finish() {
  test "$1" -eq 0 || fail "a command exited with $1"
  test "$failures" -eq 0 || exit 1
}

trap 'finish $?' EXIT

# try SECONDS [OPTION...] runs the shape with a limit on its CPU time.
try() {
  seconds=$1
  shift
  (ulimit -t "$seconds"; "$PROGRAM" run "$@" db steps > out) 2> err ||
    fail "the run exited with $?, under a limit of $seconds s: $(cat err)"
}

# expect WHAT EXPECTED FOUND
expect() { test "$2" = "$3" || fail "expected $1 to be '$2', and found '$3'"; }

# These are about the printed lines that match an extended regular expression.
count_lines() { grep -c -E -e "$1" out || true; }
expect_lines() { expect "the number of lines like /$2/" "$1" "$(count_lines "$2")"; }
expect_a_line() { grep -q -E -e "$1" out || fail "no line is like /$1/"; }

show() { "$PROGRAM" show db; }
expect_stored() { expect 'the store' "$(printf '%s\n' "$@")" "$(show)"; }
expect_key_count() { expect 'the number of keys' "$1" "$(show | awk 'END { print NR }')"; }
expect_stored_sum() {
  expect 'the sum of the store' "$1" "$(show | awk '{ sum += $2 } END { print sum }')"
}
