#!/bin/sh
# Builds that call onebuild.
set -eu
. "$(dirname "$0")/checks.sh"

# The call is refused at once, and queues nothing.
expect_exit 0 "$PROGRAM" run sh -c 'timeout 4 /proc/$PPID/exe run touch inner 2>&1; echo "got $?"'
expect_file out "$(printf 'onebuild: called from inside build 1\ngot 125')"
expect_exit 0 "$PROGRAM" run sleep 0.5
[ ! -e inner ] || fail "the refused request was built"

remove_state
