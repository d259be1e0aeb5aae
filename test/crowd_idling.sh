#!/bin/sh
# Whatever a crowd is waiting for, it leaves the machine to the build. This counts how often its
# processes go to sleep, which a slow or busy machine doesn't make any more often.
set -eu
. "$(dirname "$0")/helpers.sh"

at_exit 'stop_processes_of "$PWD/locks"'
ask() { "$PROGRAM" --dir="$PWD/locks" run "$@" 2>> said & }
has_all_waiting() { [ "$(grep -c 'waiting for build' said)" = 400 ]; }

sleeps() {
  sed -n 's/^voluntary_ctxt_switches:.//p' $files | { sum=0; while read -r n; do sum=$((sum + n)); done; echo $sum; }
}

failures=0
for request in 'true $n' 'true' '--delay 60000 true $n'; do
  rm -f said
  hold
  ask sh linger
  await test -s said
  for n in $(seq 400); do eval "ask $request"; done
  await has_all_waiting
  sleep 1

  # At a lone waiter's pace, they'd sleep from 24,000 to 88,000 times a second.
  files=$(for pid in $(processes_of "$PWD/locks"); do echo /proc/$pid/status; done)
  began=$(date +%s%3N)
  before=$(sleeps)
  sleep 1
  rate=$((($(sleeps) - before) * 1000 / ($(date +%s%3N) - began)))
  if [ $rate -gt 16000 ]; then
    echo "400 callers of '$request' woke $rate times a second"
    failures=$((failures + 1))
  fi

  stop_processes_of "$PWD/locks"
  let_go
  wait
  expect_exit 0 "$PROGRAM" --dir="$PWD/locks" run true
done

[ $failures = 0 ]
