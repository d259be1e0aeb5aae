#!/bin/sh
# Queues many more commands than the record usually holds, with two callers for each.
set -eu
. "$(dirname "$0")/helpers.sh"

commands=$(seq 100)
callers=

# A failure mustn't leave the suspended callers behind.
suspended=
at_exit '[ -z "$suspended" ] || kill -CONT $suspended'

ask() {
  "$PROGRAM" run sh -c "echo $1 >> journal; echo $1; exit $1" > "$2.out" 2> "$2.err" &
  callers="$callers $1:$2:$!"
}

touch journal
hold
"$PROGRAM" run sh linger 2> err &
await test -s err

for n in $commands; do ask "$n" "awake-$n"; done
awake=$callers
callers=
for n in $commands; do
  ask "$n" "late-$n"
  suspended="$suspended $!"
done
late=$callers
for n in $commands; do await test -s "awake-$n.err" -a -s "late-$n.err"; done

# Each caller has its own command's exit code and output.
expect_results() {
  for caller in "$@"; do
    n=${caller%%:*}
    name=${caller#*:}
    expect_exit "$n" wait "${caller##*:}"
    expect_file "${name%:*}.out" "$n"
  done
}

# With half of them suspended, every run has to be kept, and the record outgrows a page.
kill -STOP $suspended
let_go
expect_results $awake
[ "$(wc -c < "$(state_folder)/build.lock")" -gt 4096 ] || fail "the record should have outgrown a page"
kill -CONT $suspended
suspended=
expect_results $late

# Once the last runner has gone, a build trims the record and the logs.
is_trimmed() { "$PROGRAM" run true 2> err && [ "$("$PROGRAM" status 2> err | wc -l)" = 16 ]; }
await is_trimmed
[ "$(ls "$(state_folder)"/*.log | wc -l)" = 16 ] || fail "the logs weren't trimmed"
[ "$(wc -c < "$(state_folder)/build.lock")" -le 4096 ] || fail "the record's file didn't shrink"

# No command ran twice.
sort -n journal > ran
expect_file ran "$commands"

remove_state
