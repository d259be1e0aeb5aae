#!/bin/sh
# What's spared when the processes of a build that nobody saw end are killed.
set -eu
. "$(dirname "$0")/helpers.sh"

# This lingers, and then says that it lived.
cat > survive <<'END'
touch "$1.began"
. ./linger
touch "$1.lived"
END

cat > build <<'END'
echo $$ > leader
echo $PPID > runner
export -p > variables
sh survive worker &
until [ -e finish -o ! -e hold ]; do sleep 0.02; done
touch build.lived
END

hold

# A helper of an earlier build, and one of another folder's.
expect_exit 0 "$PROGRAM" run sh -c 'sh survive earlier &'
start first sh build
first=$!
await test -e worker.began
expect_exit 0 "$PROGRAM" --dir other run sh -c 'sh survive other &'

# A stranger that's younger than the build, and has its variables, its folder and its output.
(. ./variables && exec setsid sh survive stranger) >> "/proc/$(cat leader)/fd/1" &
await test -e stranger.began

# While the build's own process lives, neither it nor its worker is touched.
kill -9 $first "$(cat runner)"
queue second true
second=$!
sleep 0.3
touch finish
wait $second
[ -e build.lived ] || fail "the build's own process was killed"

let_go
for name in earlier other stranger; do await test -e $name.lived; done
sleep 0.2
[ ! -e worker.lived ] || fail "the worker was left alone"

# The next requests may come from the lost build's own helper. The helper is killed, but each of its
# requests is built and answered.
cat > watcher <<'END'
until grep -q '^State:.Z' "/proc/$1/status"; do [ -e hold ] || exit; sleep 0.02; done
for name in a b; do "$PROGRAM" run echo "built $name" > $name.out 2> $name.err & done
sh survive watcher
END

hold
rm runner
start first sh -c 'echo $$ > leader; sh watcher $$ & echo $PPID > runner; sh survive leader'
first=$!
await test -s runner

# The runner is stopped before it's killed, so it holds the lock until both are in the queue.
kill -9 $first
kill -STOP "$(cat runner)"
at_exit 'kill -CONT "$(cat runner)"'
kill -9 "$(cat leader)"
await test -s a.err -a -s b.err
kill -9 "$(cat runner)"
at_exit :
for name in a b; do
  await grep -q succeeded $name.err
  expect_file $name.out "built $name"
done

let_go
sleep 0.2
[ ! -e watcher.lived ] || fail "the helper was left alone"

remove_state
