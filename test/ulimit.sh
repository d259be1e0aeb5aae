#!/bin/sh
# One ulimit doesn't hide the helper of a build that a lost build asked for.
set -eu
. "$(dirname "$0")/helpers.sh"

locks=locks
cat > inner.sh <<'END'
eval "$INNER"
ulimit $OPTION > limit
(. ./linger; echo old > site) &
END

# Takes the limit's option, and what the first caller and the inner build do.
expect_helper_gone() (
  eval "$2"
  rm -f ids
  hold
  export OPTION="$1" INNER="$3"
  start lost sh -c '"$PROGRAM" --dir other run sh inner.sh; echo $PPID $$ > ids; sleep 30'
  await test -s ids
  kill -9 $! $(cat ids)
  expect_exit 0 run sh -c 'echo new > site'
  let_go
  sleep 0.5
  expect_file limit 4000000
  expect_file site new
)

expect_helper_gone -d : 'ulimit -d 4000000'
expect_helper_gone -f 'ulimit -f 4000000' :
