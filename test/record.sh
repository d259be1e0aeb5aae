#!/bin/sh
# What the record keeps of real builds, and what follows when it no longer has them.
set -eu
. "$(dirname "$0")/helpers.sh"

expect_told() {
  expect_exit 0 run --changed "$1" sh print_list
  expect_file out "$2"
}

run_others() { for _ in $(seq "$1"); do expect_exit 0 run true; done; }
expect_run_count() { [ "$(status | wc -l)" = "$1" ] || fail "expected $1 runs, but got: $(status)"; }

# A command that can't be run, or is killed, is a build like any other. A wrong command line isn't.
locks=endings
echo text > plain
echo 'echo last words; kill $$' > dies.sh
expect_exit 127 run no-such-program
expect_exit 126 run ./plain
expect_exit 143 run sh dies.sh
expect_file out 'last words'
expect_exit 2 run
expect_status 'build 1 failed with exit code 127: no-such-program' \
  'build 2 failed with exit code 126: ./plain' 'build 3 was killed by signal 15: sh dies.sh'

# A build that outlives its runner is waited for, and has no result.
locks=lost
echo 'echo $PPID > runner; echo begin >> journal; . ./linger; echo end >> journal' > first.sh
echo 'echo second >> journal' > second.sh
hold
start first sh first.sh
await test -s journal
kill -9 $! "$(cat runner)"
queue second sh second.sh
sleep 0.3
expect_file journal begin
let_go
wait $!
expect_file journal "$(lines begin end second)"
expect_status 'build 1 lost its result: sh first.sh' 'build 2 succeeded: sh second.sh'

# A suspended caller's run is kept beside the last 16, until the first build after it has gone.
locks=suspended
hold
start late sh -c 'touch begun; . ./linger; echo mine; exit 7'
late=$!
await test -e begun
at_exit 'kill -CONT $late'
kill -STOP $late
let_go
run_others 20
expect_run_count 17
kill -CONT $late
at_exit :
expect_exit 7 wait $late
expect_file late.out mine
run_others 1
expect_run_count 16
[ "$(ls $locks/*.log | wc -l)" = 16 ] || fail "the logs weren't trimmed"

# A command's build is full once its last success has left the record.
locks=busy
expect_told first.md everything
run_others 15
expect_told after-15.md after-15.md
run_others 16
expect_told after-16.md everything

# So it is after damage to the record, which starts the numbering again, or to the ledger.
locks=damaged
expect_told first.md everything
echo what a power cut left > $locks/build.lock
expect_status 'the record is damaged, and the next build will replace it'
expect_told a.md everything
expect_told b.md b.md
echo what a power cut left > $locks/owed.names
expect_told c.md everything
expect_status 'build 1 succeeded: sh print_list' 'build 2 succeeded: sh print_list (1 changed)' \
  'build 3 succeeded: sh print_list'
