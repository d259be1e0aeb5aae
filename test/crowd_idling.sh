#!/bin/sh
# Whatever a crowd is waiting for, it leaves the machine to the build. This counts how often its
# processes go to sleep, which a slow or busy machine doesn't make any more often.
set -eu
. "$(dirname "$0")/helpers.sh"

locks=$PWD/locks
at_exit stop_launchers_and_runners
has_all_waiting() { [ "$(cat *.err | grep -c 'waiting for build')" = 400 ]; }

sleeps() {
  sed -n 's/^voluntary_ctxt_switches:.//p' $files | { sum=0; while read -r n; do sum=$((sum + n)); done; echo $sum; }
}

for request in 'true $n' 'true' '--delay 60000 true $n'; do
  rm -f *.err
  hold
  queue first sh linger
  for n in $(seq 400); do eval "start $n $request"; done
  await has_all_waiting
  sleep 1

  # At a lone waiter's pace, they'd sleep from 24,000 to 88,000 times a second.
  files=$(for pid in $(launchers_and_runners); do echo /proc/$pid/status; done)
  began=$(date +%s%3N)
  before=$(sleeps)
  sleep 1
  rate=$((($(sleeps) - before) * 1000 / ($(date +%s%3N) - began)))
  [ $rate -le 16000 ] || report "400 callers of '$request' woke $rate times a second"

  stop_launchers_and_runners
  let_go
  wait
  expect_exit 0 run true
done

expect_none_reported
