#!/bin/sh
# Queues many more commands than the record usually holds, with two callers for each.
set -eu
. "$(dirname "$0")/helpers.sh"

commands=$(seq 100)

# A failure mustn't leave the suspended callers behind.
suspended=
at_exit '[ -z "$suspended" ] || kill -CONT $suspended'

# Starts a caller of each command, and leaves just those in $callers.
start_group() {
  callers=
  for n in $commands; do start "$1-$n" sh -c "echo $n >> journal; echo $n; exit $n"; done
}

# Takes a group's name and its callers. Each has its own command's exit code and output.
expect_results() {
  n=0
  for caller in $2; do
    n=$((n + 1))
    expect_exit $n wait "$caller"
    expect_file "$1-$n.out" $n
  done
}

hold
queue first sh linger
start_group awake
awake=$callers
start_group late
late=$callers
for n in $commands; do await test -s "awake-$n.err" -a -s "late-$n.err"; done

# With half of them suspended, every run has to be kept, and the record outgrows a page.
suspended=$late
kill -STOP $suspended
let_go
expect_results awake "$awake"
[ "$(wc -c < "$(state_folder)/build.lock")" -gt 4096 ] || fail "the record should have outgrown a page"
kill -CONT $suspended
suspended=
expect_results late "$late"

# Once the last runner has gone, a build trims the record and the logs.
is_trimmed() { run true 2> err && [ "$("$PROGRAM" status 2> err | wc -l)" = 16 ]; }
await is_trimmed
[ "$(ls "$(state_folder)"/*.log | wc -l)" = 16 ] || fail "the logs weren't trimmed"
[ "$(wc -c < "$(state_folder)/build.lock")" -le 4096 ] || fail "the record's file didn't shrink"

# No command ran twice.
sort -n journal > ran
expect_file ran "$commands"

remove_state
