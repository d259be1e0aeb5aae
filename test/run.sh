#!/bin/sh
# Runs real commands through the built program.
set -eu
. "$(dirname "$0")/helpers.sh"

expect_exit 0 "$PROGRAM" run true
expect_exit 7 "$PROGRAM" run sh -c 'exit 7'
expect_exit 143 "$PROGRAM" run sh -c 'kill 0'
expect_exit 127 "$PROGRAM" run no-such-program

# Arguments and variables arrive as they were given, and the input is empty.
echo typed > input
WORD=hello expect_exit 0 "$PROGRAM" --dir 'odd dir' run \
  sh -c 'printf "[%s]" "$WORD" "$(cat)" "$@" > seen' sh --dir '' -- 'a b' "$(printf '\377')" < input
expect_file seen "$(printf '[hello][][--dir][][--][a b][\377]')"

# Both streams reach the caller, in order, however much there is.
expect_exit 0 "$PROGRAM" run sh -c 'echo one; echo two >&2; echo three'
expect_file out "$(printf 'one\ntwo\nthree')"
[ "$("$PROGRAM" run seq 5000000 2> err | cksum)" = "$(seq 5000000 | cksum)" ] || fail "output was lost"

# A line that has been shown is neither lost nor shown again when a stream is opened afresh.
"$PROGRAM" run timeout 30 sh -c \
  'echo a long line; until [ -s shown ]; do sleep 0.02; done; echo short > /dev/stderr' > shown 2> err
expect_file shown "$(printf 'a long line\nshort')"

# That goes for a longer line after a shorter one, too.
"$PROGRAM" run timeout 30 sh -c \
  'echo one; until [ -s shown ]; do sleep 0.02; done; echo error in page.md > /dev/stderr' > shown 2> err
expect_file shown "$(printf 'one\nerror in page.md')"

# Output that can't be written doesn't change the result.
"$PROGRAM" run echo hello > /dev/full 2> err
grep -q "can't show" err

# A runner's failure reaches its caller.
mkdir -p broken/build-1.log/inside
expect_exit 125 "$PROGRAM" --dir broken run true
[ -s err ] || fail "no reason was given"

# A build that removes the folder is still answered, and only runs once.
expect_exit 0 "$PROGRAM" --dir doomed run sh -c 'echo built >> count; rm -r doomed'
expect_file count built

remove_state
