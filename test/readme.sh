#!/bin/sh
# Checks that the layouts, the run and the survey in README.md are exactly as it shows them.
set -eu
here=$(dirname "$0")
. "$here/helpers.sh"

# Prints what README.md shows below this command, up to the next command or paragraph.
shown_for() {
  shown=$(awk -v command="    \$ $1" '
    /^[^ ]/ || /^    \$ / { is_inside = ($0 == command); next }
    is_inside { print substr($0, 5) }
  ' "$here/../README.md")
  printf '%s\n' "$shown"
}

layouts=$here/../layouts
shown_for 'cat layouts/farm.txt' | diff - "$layouts/farm.txt"
expect_exit 0 "$PROGRAM" "$layouts/farm.txt"
shown_for 'tmp/main layouts/farm.txt' | diff - out

shown_for 'cat layouts/orchard.txt' | diff - "$layouts/orchard.txt"
expect_exit 4 "$PROGRAM" "$layouts/orchard.txt" --survey
shown_for 'tmp/main layouts/orchard.txt --survey' | diff - out
