#!/bin/sh
# Wherever a build puts a process, it's gone before the next build if the build was killed or nobody
# saw how it ended, and it's left alone if the build was seen to exit.
set -eu
. "$(dirname "$0")/helpers.sh"

# This lingers, and only SIGKILL stops it sooner.
cat > work <<'END'
trap '' HUP INT TERM
touch working
. ./linger
END

# The worker has the lock on the file busy for as long as it exists.
echo 'exec 9> busy; flock 9; . ./work' > worker
echo 'head -c 1 > /dev/null; . ./work' > slow-reader
cat > forker <<'END'
exec 9> busy; flock 9; touch working
for _ in $(seq 5000); do [ -e hold ] || break; sleep 0.3 & sleep 0.001; done
END

cat > hopper <<'END'
[ $# = 1 ] || { exec 9> busy; flock 9; touch working; set 50000; }
if [ -e hold -a "$1" -gt 0 ]; then sh hopper $(($1 - 1)) & fi
END

# Starts a build that runs the worker in the given way, and queues one that says whether it's gone.
start_builds() {
  rm -f working
  touch stay
  hold
  start first sh -c "echo \$\$ > leader; echo \$PPID > runner; $1 &
    while [ -e stay -a -e hold ]; do sleep 0.02; done"
  first=$!
  await test -e working
  queue second flock -n busy true
  second=$!
}

end_worker() {
  let_go
  flock busy true
}

# The ways are a plain child, a group or a session of its own, an orphan, and all of those at once.
# The next have nothing left of the build's variables or streams, have set limits of their own, do
# that and keep forking, keep changing their process ID, and are another folder's build or helper.
# In the last, dd has much memory to give back before it lets go of the lock, so it's slow to die.
for way in \
  'sh worker' \
  'timeout 60 sh worker' \
  'setsid -w sh worker' \
  '(sh worker &)' \
  '(setsid sh -c "timeout 60 setsid -f sh worker; true" &)' \
  'env -i PATH="$PATH" setsid -f sh worker > /dev/null 2>&1' \
  '(ulimit -f 1000; setsid -f sh worker)' \
  '(ulimit -d 1000000; setsid -f sh worker)' \
  '( (ulimit -f 1000; ulimit -d 1000000; sh worker); true)' \
  '( (ulimit -f 1000; ulimit -d 1000000; sh forker); true)' \
  'sh hopper' \
  '("$PROGRAM" --dir "other-$$" run sh worker 2> /dev/null)' \
  '("$PROGRAM" --dir "other-$$" run setsid -f sh worker 2> /dev/null)' \
  '("$PROGRAM" --dir "other-$$" run prlimit --fsize=999999 setsid -f sh worker 2> /dev/null)' \
  '(flock 9; dd if=/dev/zero bs=256M count=1 | sh slow-reader 9>&-) 9> busy'
do
  for signal in 9 15; do
    start_builds "$way"
    kill -$signal "$(cat leader)"
    expect_exit $((128 + signal)) wait $first
    wait $second || report "a worker outlived a build that got signal $signal: $way"
    end_worker
  done

  # The launcher goes too, or it would ask for the same build again.
  for ending in 'kill -9 $(cat leader)' 'rm stay'; do
    start_builds "$way"
    kill -9 $first "$(cat runner)"
    eval "$ending"
    wait $second || report "a worker outlived a build that nobody saw end by $ending: $way"
    end_worker
  done

  start_builds "$way"
  rm stay
  expect_exit 0 wait $first
  expect_exit 1 wait $second
  end_worker
done

expect_none_reported

# A build that stops a server of its own sees it go.
expect_exit 0 "$PROGRAM" run timeout 30 sh -c \
  'server=$(sleep 60 > /dev/null & echo $!); kill $server; while kill -0 $server; do sleep 0.02; done'

remove_state
