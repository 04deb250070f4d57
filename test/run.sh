#!/bin/sh
# Tests the output and exit codes of the built program, $PROGRAM. It runs in an empty folder.
set -eu
here=$(dirname "$0")
. "$here/helpers.sh"

cp "$here/../layouts/farm.txt" farm
expect_exit 0 "$PROGRAM" farm
diff "$here/farm.out" out

expect_exit 1 "$PROGRAM" farm --loss 100
expect_text out 'NOT SETTLED'

# This takes a second, but would take minutes if the chance of a timeout were worked out at each tick.
printf 'switch 1 2 3\nlink 1 2\nlink 2 3 loss 100\n' > radio
expect_exit 1 timeout 30 "$PROGRAM" radio --timeout 200000
expect_text out 'NOT SETTLED'

expect_exit 2 "$PROGRAM" missing
expect_text err 'no such file or folder'

expect_exit 2 "$PROGRAM" farm --crashes 30000000 --timeout 4294967295
expect_text err 'could run past tick 4294967295'

# These are refused at once, but would take minutes if they were judged or run first.
printf 'switch 1 2\nlink 1 2 loss 60\n' > lossy
expect_exit 2 timeout 10 "$PROGRAM" lossy --survey --timeout 4294967295
expect_text err 'would try its failures past tick 4294967295'

printf 'switch 1 2\nlink 1 2\nlink 1 2 loss 60\nat 4294967295 crash 1\n' > late
expect_exit 2 timeout 10 "$PROGRAM" late --survey
expect_text err 'would try its failures past tick 4294967295'

expect_exit 0 "$PROGRAM" --help
expect_text out usage
