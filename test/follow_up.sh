#!/bin/sh
# Twelve saves make one build and one follow-up, and each caller gets the one that covers it.
set -eu
. "$(dirname "$0")/helpers.sh"

cat > build.sh <<'END'
version=$(cat source)
echo $version >> journal
. ./linger
echo built $version
exit $version
END

locks=locks
hold
for save in $(seq 12); do
  echo $save > source
  queue $save sh build.sh
  await test -s journal
done
let_go

set -- $callers
expect_exit 1 wait $1
expect_file 1.out 'built 1'
for save in $(seq 2 12); do
  shift
  expect_exit 12 wait $1
  expect_file $save.out 'built 12'
  expect_file $save.err "$(lines 'onebuild: waiting for build 1 to end' \
    'onebuild: build 2 covers this request' 'onebuild: build 2 failed with exit code 12')"
done
expect_file journal "$(lines 1 12)"
