#!/bin/sh
# What callers and the log get of all that a build prints.
set -eu
. "$(dirname "$0")/helpers.sh"

expect_exit 1 "$PROGRAM" run sh -c \
  'echo compiling; echo "error: about.md" > /dev/stderr; echo "1 error" > /dev/stderr; exit 1'
expect_file out "$(printf 'compiling\nerror: about.md\n1 error')"

expect_exit 0 timeout 10 "$PROGRAM" run sh -c \
  'sleep 12 & echo $! > helper; echo one; echo two > /dev/stdout; echo three | tee /dev/stderr; echo four >&2'
expect_file out "$(printf 'one\ntwo\nthree\nthree\nfour')"
kill "$(cat helper)"

state=$(state_folder)

# Prints the path of the log of the build whose result is in a file.
log_in() { echo "$state/build-$(sed -n 's/^onebuild: build \(.*\) succeeded$/\1/p' "$1").log"; }

# Every way to write follows every other, and two callers and the log get just what a pipe would.
cat > ways <<'END'
cat
cat >&2
cat > /dev/stdout
cat > /dev/stderr
cat >> /dev/stderr
cat 1<> /dev/stdout
cat > /proc/self/fd/2
cat >&3
tee /dev/stderr > /dev/null
dd of=/dev/stdout status=none
END

cat > chatter <<'END'
exec 3> /dev/stdout
while read -r first; do
  while read -r second; do
    echo "$first, before $second" | eval "$first"
    echo "$second, after $first" | eval "$second"
  done < ways
done < ways
seq 100000 > /dev/stderr
printf 'no newline \0 \377'
END

sh chatter 2>&1 | cat > wanted
hold
queue first sh linger
for name in a b; do queue $name sh chatter; done
let_go
expect_callers_succeed
for seen in a.out b.out "$(log_in a.err)"; do cmp wanted "$seen"; done

# A build's last words arrive though a helper keeps its output open, or never stops printing.
hold
for helper in 'sh linger' 'timeout 0.2 yes ""'; do
  for _ in $(seq 5); do
    expect_exit 0 run sh -c "$helper & seq -s ' ' 50000 > /dev/stderr"
    [ "$(tr -d '\n' < out | cksum)" = "$(seq -s ' ' 50000 | tr -d '\n' | cksum)" ] \
      || fail "output was lost beside the helper $helper"
  done
done
let_go

# A helper prints for as long as it lives, and then nothing is left that has the log open.
hold
expect_exit 0 "$PROGRAM" run sh -c '(sh linger; seq 100000 > /dev/stdout; echo last) & echo first'
log=$(log_in err)
expect_exit 0 run true
let_go
await grep -q last "$log"
(echo first; seq 100000; echo last) | cmp - "$log"
is_closed() { ! ls -l /proc/[0-9]*/fd 2> /dev/null | grep -qF "$log"; }
await is_closed

# A build goes on printing when its runner is killed, and its caller sees all of that too.
expect_exit 0 "$PROGRAM" run sh -c 'if [ -e tried ]; then echo again; else
  touch tried; echo before; sleep 0.5; kill -9 $PPID; sleep 0.5; seq 100000 > /dev/stderr
fi'
(echo before; seq 100000; echo again) | cmp - out

# So does a helper of that build, until the next request.
hold
start lost sh -c '(sh linger; sleep 0.3; echo late; touch lived) & echo $PPID > runner; sh linger'
await test -s runner
kill -9 $! "$(cat runner)"
let_go
await test -e lived

# A killed build's last words arrive.
expect_exit 137 "$PROGRAM" run sh -c 'sleep 60 & seq 100000 > /dev/stderr; kill -9 $$'
seq 100000 | cmp - out

# A build goes on printing when its relay is killed.
expect_exit 0 "$PROGRAM" run sh -c 'echo before; sleep 0.5
  for status in $(grep -ls "^PPid:.$PPID\$" /proc/[0-9]*/status); do
    pid=$(basename "$(dirname "$status")")
    if [ "$pid" != $$ ]; then kill -9 "$pid" && touch killed; fi
  done; sleep 0.1; seq 100000'
[ -e killed ] || fail "there was no relay to kill"
(echo before; seq 100000) | cmp - out

# If the log has no room, the build goes on, and its caller is told.
(ulimit -f 100 && expect_exit 3 "$PROGRAM" run sh -c 'seq 100000 && exit 3')
grep -q 'output may be missing' err || fail "output was lost without a word"

# A caller that doesn't read holds up neither its build nor the next request.
hold
"$PROGRAM" run sh -c 'seq 500000; touch printed' 2> err | { sh linger; cksum > sum; } &
slow=$!
await test -e printed
expect_exit 0 run true
let_go
wait $slow
expect_file sum "$(seq 500000 | cksum)"

remove_state
