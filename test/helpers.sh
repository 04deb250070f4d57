# What the scripts share. It has no #! line, so it isn't run as a test itself.

# Runs a command, saves what it prints in the files out and err, and checks its exit code.
expect_exit() {
  expected_code=$1
  shift
  code=0
  "$@" > out 2> err || code=$?
  if [ "$code" != "$expected_code" ]; then
    echo "$*: expected exit code $expected_code, but got $code: $(cat err)"
    exit 1
  fi
}

expect_text() {
  grep -qF -- "$2" "$1" || { echo "expected '$2' in $1, but got: $(cat "$1")"; exit 1; }
}

# Prints a square grid with this side. An optional second argument is an awk expression for the end of
# each line that links a switch to the one on its left, and a third is for the one above it.
grid() {
  awk "BEGIN {
    side = $1
    for (id = 0; id < side * side; id++) {
      print \"switch\", id
      if (id % side > 0) print \"link\", id, id - 1 ${2:+, $2}
      if (id >= side) print \"link\", id, id - side ${3:+, $3}
    }
  }"
}
