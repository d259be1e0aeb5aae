#!/bin/sh
# What real builds are told of the files that changed.
set -eu
. "$(dirname "$0")/helpers.sh"

# This prints its list. Some names make it lose its runner, linger, or fail.
cat > build.sh <<'END'
if [ -z "${ONEBUILD_CHANGED+set}" ]; then echo everything; exit 0; fi
has() { grep -qxa "$1" "$ONEBUILD_CHANGED"; }
if has lost.md && [ ! -e killed ]; then touch killed; kill -9 $PPID $$; fi
if has slow.md && [ -e hold ]; then
  echo $PPID > runner
  . ./linger
  cp "$ONEBUILD_CHANGED" "seen.$$"
fi
cat "$ONEBUILD_CHANGED"
if has bad.md && [ -e misdeed ]; then sh misdeed; rm misdeed; exit 3; fi
END

locks=locks
build() { run "$@" sh build.sh; }
queue_page() { queue "$1" --changed "$1.md" sh build.sh; }

# Asks for a build with the options after the first argument, which is what it has to be told.
expect_told() {
  told=$1
  shift
  expect_exit 0 build "$@"
  lines "$told" | cmp -s - out || fail "expected the list '$told', but got '$(cat out)'"
}

expect_told everything --changed a.md
expect_told "$(lines ./b.md Z.md b.md 'my page.md')" \
  --changed 'my page.md' --changed b.md --changed Z.md --changed b.md --changed ./b.md

# A name is taken as written, and sorted by its bytes, even if they aren't UTF-8.
expect_told "$(printf ' \n--\n-x\n/no/../such\ncr\r\n\200\n\303\251\n\377')" \
  --changed "$(printf '\377')" --changed é --changed "$(printf '\200')" --changed -x --changed -- \
  --changed ' ' --changed=/no/../such --changed "$(printf 'cr\r')"

# After the program, the option is the program's.
expect_exit 0 run echo --changed a.md
expect_file out '--changed a.md'

# A failed build's names go to the next, whatever it did to its list.
for misdeed in \
  'rm "$ONEBUILD_CHANGED"' \
  'echo other.md > "$ONEBUILD_CHANGED"' \
  'chmod 0 "$ONEBUILD_CHANGED"' \
  'ln -sf owed.names "$ONEBUILD_CHANGED"' \
  'ln -sf "$PWD/build.sh" "$ONEBUILD_CHANGED"' \
  'rm "$ONEBUILD_CHANGED"; mkdir -p "$ONEBUILD_CHANGED/inside"'
do
  echo "$misdeed" > misdeed
  expect_exit 3 build --changed bad.md
  expect_file out bad.md
  expect_told "$(lines bad.md c.md)" --changed c.md
  [ "$(ls -d locks/*.changed | wc -l)" = 1 ] || fail "a list was left after: $misdeed"
done

# A refused request leaves nothing owed.
expect_exit 2 build --changed refused.md --changed ''
expect_exit 2 build --changed refused.md --changed "$(lines two lines)"
echo '"$PROGRAM" --dir locks run --changed nested.md sh build.sh; echo $? > nested' > misdeed
expect_exit 3 build --changed bad.md
expect_file nested 125
expect_told "$(lines bad.md c.md)" --changed c.md

expect_told lost.md --changed lost.md

# A name that's given again during a build stays owed, and so does a killed waiter's.
hold
queue_page slow
mv slow.out first.out
await test -s runner
queue_page z
kill -9 $!
queue_page slow
queue_page x
let_go
wait
expect_file first.out slow.md
for caller in slow x; do expect_file $caller.out "$(lines slow.md x.md z.md)"; done

ONEBUILD_CHANGED=build.sh expect_told everything
status | tail -n 3 | sed 's/.*: //' > out
expect_file out "$(lines 'sh build.sh (1 changed)' 'sh build.sh (3 changed)' 'sh build.sh')"
ONEBUILD_CHANGED=build.sh expect_told d.md --changed d.md

# A list stays as it is while its build outlives its runner.
rm runner seen.*
hold
queue_page slow
await test -s runner
kill -9 $! "$(cat runner)"
queue_page y
sleep 0.3
let_go
wait
cat seen.* > out
expect_file out slow.md
expect_file y.out "$(lines slow.md y.md)"

# The path is absolute and beside the locks, whatever the folder is called.
odd=$(printf 'odd \377')
for _ in 1 2; do
  expect_exit 0 "$PROGRAM" --dir "$odd" run --changed a.md sh -c 'echo "${ONEBUILD_CHANGED-}"'
done
expect_file out "$(pwd -P)/$odd/build-2.changed"

# Names that can't be stored make a full build. Here a limit on the size of files stands in for a
# full disk, and leaves room for the record.
long=$(printf '%020000d' 0)
(ulimit -f 16 && expect_told everything --changed a.md --changed "$long")

# So does a list that can't be, though the ledger can't be saved either.
echo : > misdeed
expect_exit 3 build --changed bad.md --changed "$long"
(ulimit -f 16 && expect_told everything --changed a.md)
expect_told e.md --changed e.md

# The limit counts different names.
expect_told "$(seq 1000 | LC_ALL=C sort)" $(seq -f --changed=%g 1000) $(seq -f --changed=%g 1000)
expect_told everything $(seq -f --changed=%g 1001)
expect_told everything $(seq -f --changed=%g 50000)
expect_told f.md --changed f.md
