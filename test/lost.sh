#!/bin/sh
# What's spared when the processes of a build that nobody saw end are killed.
set -eu
. "$(dirname "$0")/helpers.sh"

# This goes on until the file hold is gone, for a minute at most, and then says that it lived.
cat > linger <<'END'
touch "$1.began"
for _ in $(seq 3000); do [ -e hold ] || break; sleep 0.02; done
touch "$1.lived"
END

cat > build <<'END'
echo $$ > leader
echo $PPID > runner
export -p > variables
sh linger worker &
until [ -e finish -o ! -e hold ]; do sleep 0.02; done
touch build.lived
END

trap 'rm -f hold' EXIT
touch hold

# A helper of an earlier build, and one of another folder's.
expect_exit 0 "$PROGRAM" run sh -c 'sh linger earlier &'
"$PROGRAM" run sh build 2> first.err &
first=$!
await test -e worker.began
expect_exit 0 "$PROGRAM" --dir other run sh -c 'sh linger other &'

# A stranger that's younger than the build, and has its variables, its folder and its output.
(. ./variables && exec setsid sh linger stranger) >> "/proc/$(cat leader)/fd/1" &
await test -e stranger.began

# While the build's own process lives, neither it nor its worker is touched.
kill -9 $first "$(cat runner)"
"$PROGRAM" run true 2> second.err &
second=$!
await test -s second.err
sleep 0.3
touch finish
wait $second
[ -e build.lived ] || fail "the build's own process was killed"

rm hold
for name in earlier other stranger; do await test -e $name.lived; done
sleep 0.2
[ ! -e worker.lived ] || fail "the worker was left alone"

# The next requests may come from the lost build's own helper. The helper is killed, but each of its
# requests is built and answered.
cat > watcher <<'END'
until grep -q '^State:.Z' "/proc/$1/status"; do [ -e hold ] || exit; sleep 0.02; done
for name in a b; do "$PROGRAM" run echo "built $name" > $name.out 2> $name.err & done
sh linger watcher
END

touch hold
rm runner
"$PROGRAM" run sh -c 'echo $$ > leader; sh watcher $$ & echo $PPID > runner; sh linger leader' 2> err &
first=$!
await test -s runner

# The runner is stopped before it's killed, so it holds the lock until both are in the queue.
kill -9 $first
kill -STOP "$(cat runner)"
trap 'rm -f hold; kill -CONT "$(cat runner)"' EXIT
kill -9 "$(cat leader)"
await test -s a.err -a -s b.err
kill -9 "$(cat runner)"
trap 'rm -f hold' EXIT
for name in a b; do
  await grep -q succeeded $name.err
  expect_file $name.out "built $name"
done

rm hold
sleep 0.2
[ ! -e watcher.lived ] || fail "the helper was left alone"

remove_state
