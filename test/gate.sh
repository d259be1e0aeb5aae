#!/bin/sh
# The gate turns into the command only once it's told to.
set -eu
. "$(dirname "$0")/helpers.sh"

expect_exit 125 "$PROGRAM" gate touch built < /dev/null
[ ! -e built ] || fail "the command ran, though the runner had died"

printf go > word
"$PROGRAM" gate sh -c 'echo $$' < word > pid &
wait $!
expect_file pid $!

expect_exit 127 "$PROGRAM" gate no-such-program < word
expect_exit 126 "$PROGRAM" gate ./word < word
