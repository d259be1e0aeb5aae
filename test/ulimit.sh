#!/bin/sh
# One ulimit doesn't hide the helper of a build that a lost build asked for.
set -eu
. "$(dirname "$0")/helpers.sh"

# The helper goes on until the file hold is gone, for a minute at most.
cat > inner.sh <<'END'
eval "$INNER"
ulimit $OPTION > limit
(for _ in $(seq 3000); do [ -e hold ] || break; sleep 0.02; done; echo old > site) &
END

trap 'rm -f hold' EXIT

# Takes the limit's option, and what the first caller and the inner build do.
expect_helper_gone() (
  eval "$2"
  rm -f ids
  touch hold
  OPTION=$1 INNER=$3 "$PROGRAM" --dir locks run sh -c \
    '"$PROGRAM" --dir other run sh inner.sh; echo $PPID $$ > ids; sleep 30' 2> said &
  await test -s ids
  kill -9 $! $(cat ids)
  expect_exit 0 "$PROGRAM" --dir locks run sh -c 'echo new > site'
  rm hold
  sleep 0.5
  expect_file limit 4000000
  expect_file site new
)

expect_helper_gone -d : 'ulimit -d 4000000'
expect_helper_gone -f 'ulimit -f 4000000' :
