#!/bin/sh
# A copied folder of locks is another folder, and a renamed one is the same.
set -eu
. "$(dirname "$0")/helpers.sh"

locks=.locks

start_case() {
  cd "$top"
  rm -rf blog shop
  mkdir blog
  callers=
  hold
  cd blog
}

expect_copy_builds() {
  (cd ../shop; expect_exit 0 run echo shop built; expect_file out 'shop built')
}

# The helper of a build that succeeded lives on.
start_case
expect_exit 0 run sh -c '(sh ../linger; echo lived > helper) & cp -r . ../shop'
expect_copy_builds
let_go
await test -s helper

# A running build is neither waited for nor killed.
start_case
run sh -c 'echo half > site; sh ../linger; echo whole > site' 2> ../said &
await test -s site
cp -a . ../shop
expect_copy_builds
let_go
expect_exit 0 wait $!
expect_file site whole

# A build may copy its project and build there.
start_case
expect_exit 0 run sh -c 'cp -a . ../shop; cd ../shop; "$PROGRAM" --dir .locks run echo shop built 2> err'
expect_file out 'shop built'

# A renamed project keeps its success and its names, and its lost build's worker is still killed.
start_case
expect_exit 0 run sh ../print_list
touch bad
expect_exit 3 run --changed a.md sh ../print_list
rm bad
start ../lost sh -c '(sh ../linger; echo old > site) & echo $PPID $$ > ids; wait'
await test -s ids
kill -9 $! $(cat ids)
mv ../blog ../shop
expect_exit 0 run --changed b.md sh ../print_list
expect_file out 'a.md b.md'
echo new > site
let_go
sleep 0.5
expect_file site new

# A copy of hard links numbers its builds from 1, and a renamed folder of locks keeps its own.
start_case
expect_exit 0 run true
cp -al .locks linked
(locks=linked; expect_exit 1 run false; expect_status 'build 1 failed with exit code 1: false')
tar cf backup.tar .locks
mv .locks renamed
(locks=renamed; expect_status 'build 1 succeeded: true')

# One that's removed and then restored from a backup is a copy, even if it gets its old inode.
rm -r renamed
tar xf backup.tar
if has_creation_times; then expect_status 'no builds yet'; fi

# However and whenever it's copied, a burst in the copy is served at once, one build at a time, and
# the original goes on as if there were no copy.
echo 'echo begin >> journal; sleep 0.05; echo end >> journal' > ../note
for way in \
  'cp -r . ../shop' \
  'cp -a . ../shop' \
  'cp -al . ../shop' \
  'mkdir ../shop; tar c .locks | tar x -C ../shop' \
  'mkdir ../shop; (cd ../shop; run true); cp -a . ../shop' \
  'cp -al . ../shop; (cd ../shop; run true); cp -alf . ../shop'
do
  for state in running queued lost; do
    echo "$way, $state"
    start_case
    start ../first sh -c '(sh ../linger; echo > worker) & echo $PPID $$ > ids; sh ../linger; wait'
    await test -s ids
    case $state in
      queued)
        start ../second true
        await sh -c '"$PROGRAM" --dir .locks status 2>&1 | grep -q follow-up' ;;
      lost)
        kill -9 $callers $(cat ids)
        callers= ;;
    esac

    before=$("$PROGRAM" --dir .locks status 2>&1 | cut -c -30)
    (eval "$way") 2> ../said
    cd ../shop
    expect_exit 0 "$PROGRAM" --dir .locks status
    expect_file out 'no builds yet'
    burst=
    for n in $(seq 8); do
      run sh ../note $n 2> err &
      burst="$burst $!"
    done
    for caller in $burst; do expect_exit 0 wait $caller; done
    expect_builds journal 8

    cd ../blog
    [ "$("$PROGRAM" --dir .locks status 2>&1 | cut -c -30)" = "$before" ] || fail "status changed"
    let_go
    expect_callers_succeed
    await test -s worker
  done
done
