#!/bin/sh
# Real requests that wait for the rest of their burst.
set -eu
. "$(dirname "$0")/helpers.sh"

echo 'echo $1 >> journal; . ./print_list' > build.sh

locks=locks

# A request that comes alone sits out all of its delay, and says so.
asked=$(date +%s%3N)
expect_exit 4 run --delay 1000 sh -c 'echo built; date +%s%3N > began; exit 4'
expect_file out built
expect_file err "$(lines 'onebuild: waiting 1000 ms for more requests' \
  'onebuild: build 1 covers this request' 'onebuild: build 1 failed with exit code 4')"
[ $(($(cat began) - asked)) -ge 1000 ] || fail "the build began early"

for ms in 60001 -1 0.5 1s ''; do
  expect_exit 2 run --delay "$ms" echo built
  expect_file out ''
done

# The last one counts, 0 is none, and after the program the option is the program's.
expect_exit 0 run --delay 60000 --delay 0 echo --delay 5
expect_file out '--delay 5'
expect_file err "$(lines 'onebuild: build 2 covers this request' 'onebuild: build 2 succeeded')"

# A burst costs one build, which is told all of its names.
expect_exit 0 run sh build.sh site
for page in c a d b; do
  start $page --delay 3000 --changed $page.md sh build.sh site
  sleep 0.1
done
expect_file journal site
wait
for page in a b c d; do expect_file $page.out 'a.md b.md c.md d.md'; done
expect_file journal "$(lines site site)"

# A build that begins during a delay covers that request, and its caller waits no more.
rm journal
touch bad
run --changed a.md --delay 60000 sh build.sh site > slow.out 2> slow.err &
await test -s slow.err
expect_exit 3 run --delay 200 --changed b.md sh build.sh site
expect_file out 'a.md b.md'
expect_exit 3 wait $!
expect_file slow.out 'a.md b.md'
expect_file slow.err "$(lines 'onebuild: waiting 60000 ms for more requests' \
  'onebuild: build 5 covers this request' 'onebuild: build 5 failed with exit code 3')"
expect_file journal site
rm bad

# Another command goes ahead meanwhile. A launcher that's killed in its delay still gets its build.
rm journal
queue site --delay 3000 sh build.sh site
kill -9 $!
expect_exit 0 run sh build.sh feed
await grep -q site journal
expect_file journal "$(lines feed site)"

# Time behind a running build counts towards the delay.
start long sh -c 'touch begun; sleep 3'
await test -e begun
expect_exit 0 timeout 5 "$PROGRAM" --dir locks run --delay 3000 sh build.sh other
expect_file out everything
wait
