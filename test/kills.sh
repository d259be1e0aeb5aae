#!/bin/sh
# Kills and suspends real processes at chosen moments.
set -eu
. "$(dirname "$0")/helpers.sh"

# Each build notes its runner, and lingers.
cat > build <<'END'
echo $PPID > runner
echo begin >> journal
. ./linger
echo end >> journal
END

start_case() {
  rm -f journal runner
  hold
}

# A build outlives both its launcher and its runner.
start_case
"$PROGRAM" run sh build &
first=$!
await test -s journal
kill -9 $first "$(cat runner)"
"$PROGRAM" run sh build &
second=$!
sleep 0.5
expect_file journal begin
let_go
wait $second
expect_builds journal 2

# A suspended waiter holds nobody up, and finds its result when it's resumed.
start_case
"$PROGRAM" run sh build &
await test -s journal
"$PROGRAM" run sh build &
suspended=$!
await has_child $suspended
kill -STOP $suspended
let_go
code=0
run sh build || code=$?
before=$(cat journal)
kill -CONT $suspended
[ $code = 0 ] || fail "a suspended waiter held up a request"
wait $suspended
expect_file journal "$before"

# A build that's killed takes its workers with it.
start_case
"$PROGRAM" run sh -c 'echo $$ > leader; sh build & wait' &
caller=$!
await test -s journal
kill -9 "$(cat leader)"
expect_exit 137 wait $caller
let_go
sleep 0.5
expect_file journal begin

# So does one whose worker is under timeout, which puts it in a process group of its own.
start_case
"$PROGRAM" run sh -c 'echo $$ > leader; timeout 60 sh build; echo published' &
caller=$!
await test -s journal
kill "$(cat leader)"
expect_exit 143 wait $caller
let_go
sleep 0.5
expect_file journal begin

# So does one that's killed with its runner, before the next build begins.
expect_exit 0 "$PROGRAM" run sh -c 'if [ ! -e tried ]; then
  touch tried; (sleep 1; echo old > site) & kill -9 $PPID $$
fi; echo new > site; sleep 2; cat site'
expect_file out new

# A killed launcher's pipes close at once, though its runner and its build go on.
start_case
{ sh -c 'echo $$ > launcher; exec "$PROGRAM" run sh build' 2>&1 | cat; touch closed; } > seen &
await test -s journal
kill -9 "$(cat launcher)"
await test -e closed
expect_file journal begin
let_go
await grep -q end journal

# A helper runs on, and holds up neither the next request nor a reader of the caller's output.
timeout 30 sh -c '"$PROGRAM" run sh -c "sleep 60 & echo \$! > helper" 2>&1 | cat'
expect_exit 0 run true
kill "$(cat helper)" || fail "the helper should have been left alone"

remove_state
