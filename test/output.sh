#!/bin/sh
# What callers and the log get of all that a build prints.
set -eu
. "$(dirname "$0")/checks.sh"

expect_exit 1 "$PROGRAM" run sh -c \
  'echo compiling; echo "error: about.md" > /dev/stderr; echo "1 error" > /dev/stderr; exit 1'
expect_file out "$(printf 'compiling\nerror: about.md\n1 error')"

remove_state
