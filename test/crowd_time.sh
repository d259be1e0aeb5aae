#!/bin/sh
# A burst of different commands is over within two minutes, each with its own output and result.
# slow/crowd_time.sh passes a larger count.
set -eu
. "$(dirname "$0")/helpers.sh"

count=${1-120}
echo 'sleep 0.01; echo $1 >> journal; echo page $1; exit $(($1 % 5))' > render
locks=$PWD/locks
at_exit stop_launchers_and_runners
touch results
deadline=$(($(date +%s) + 120))
for n in $(seq "$count"); do
  (
    code=0
    got=$("$PROGRAM" --dir="$locks" run sh render "$n" 2> /dev/null) || code=$?
    echo "$n $code $got" >> results
  ) &
done

until [ "$(wc -l < results)" = "$count" ]; do
  [ "$(date +%s)" -lt $deadline ] || fail "only $(wc -l < results) of $count ended in two minutes"
  sleep 0.2
done

sort -n journal > out
expect_file out "$(seq "$count")"
sort -n results > out
expect_file out "$(for n in $(seq "$count"); do echo "$n $((n % 5)) page $n"; done)"
