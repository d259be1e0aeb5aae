#!/bin/sh
# Builds that call onebuild.
set -eu
. "$(dirname "$0")/helpers.sh"

# The call is refused at once, and queues nothing.
expect_exit 0 "$PROGRAM" run sh -c 'timeout 4 /proc/$PPID/exe run touch inner 2>&1; echo "got $?"'
expect_file out "$(printf 'onebuild: called from inside build 1\ngot 125')"
expect_exit 0 "$PROGRAM" run sleep 0.5
[ ! -e inner ] || fail "the refused request was built"

# It's the same wherever the build puts the call. In each of these, the build waits for its output.
cat > call <<'END'
timeout 4 "$PROGRAM" "$@" run touch inner 2>&1
echo "got $?"
END

state=$(state_folder)
ln -s . link
for way in \
  'sh call' \
  '(sleep 0.1; sh call) &' \
  'env -i PATH="$PATH" PROGRAM="$PROGRAM" setsid -f sh -c "sleep 0.1; sh call"' \
  'ulimit -f 1000; ulimit -d 1000000; sh call' \
  'cd link; sh call' \
  "cd /; sh '$PWD/call' --dir '$state'" \
  '"$PROGRAM" --dir other run sh call 2> /dev/null' \
  '"$PROGRAM" --dir other run "$PROGRAM" --dir third run sh call > deep 2>&1; grep -e inside -e got deep'
do
  expect_exit 0 "$PROGRAM" run sh -c "($way) | cat"
  number=$(sed -n 's/^onebuild: build \(.*\) succeeded$/\1/p' err)
  if [ "$(cat out)" != "$(printf 'onebuild: called from inside build %s\ngot 125' "$number")" ]; then
    report "a call wasn't refused: $way"
  fi
done

expect_none_reported

# A build that has lost its runner is still the running build.
expect_exit 0 "$PROGRAM" run sh -c '[ -e said ] || { kill -9 $PPID; sleep 0.2; sh call > said; }'
grep -q 'got 125' said || fail "a build that had lost its runner wasn't refused"
[ ! -e inner ] || fail "a refused request was built"

# Another folder is ordinary, and status works.
expect_exit 0 "$PROGRAM" run sh -c \
  'timeout 4 /proc/$PPID/exe --dir other run sh -c "echo inner; exit 3" 2> /dev/null; echo "got $?"'
expect_file out "$(printf 'inner\ngot 3')"
expect_exit 0 "$PROGRAM" run timeout 4 "$PROGRAM" status
grep -q 'is running as process' out || fail "status didn't list the build that called it"

# So is a helper whose build has ended, even while another build is running.
expect_exit 0 "$PROGRAM" run sh -c \
  'timeout 30 sh -c "until [ -e go ]; do sleep 0.02; done; exec sh call > asked" &'
expect_exit 0 "$PROGRAM" run timeout 30 sh -c 'touch go; until [ -s asked ]; do sleep 0.02; done'
await grep -q got asked
grep -q 'got 0' asked && [ -e inner ] || fail "a helper's request wasn't built: $(cat asked)"

remove_state
