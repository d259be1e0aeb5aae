#!/bin/sh
# However many requests and commands there have been, the next build leaves a small folder.
set -eu
. "$(dirname "$0")/helpers.sh"

locks=locks
cat > build.sh <<'END'
[ -z "${ONEBUILD_CHANGED-}" ] || { cat "$ONEBUILD_CHANGED"; exit 1; }
END

expect_exit 0 run sh build.sh

hold
queue first sh linger

# Each of these is killed in the queue with its runner, so only its notice is left.
abandon() {
  queue abandoned "$@"
  kill -9 $! "$(children_of $!)"
}

for n in $(seq 40); do
  abandon --changed "page-$((n % 3)).md" sh build.sh
  abandon --changed "page-$n.md" echo "$n"
done

# So is a draft, if a launcher is killed as it writes.
echo half > locks/request-1.draft
let_go
wait

expect_exit 0 run true
ls -A locks | grep -v '\.log$' > out
expect_file out "$(printf 'build.lock\nnext.lock\nowed.names')"
[ "$(wc -c < locks/owed.names)" -lt 200 ] || fail "the ledger has more than three names"
expect_exit 1 run --changed page-0.md sh build.sh
expect_file out "$(printf 'page-%s.md\n' 0 1 2)"

# A command's names go once its success has left the record.
for n in $(seq 60); do expect_exit 0 run echo "$n"; done
! grep -q page- locks/owed.names || fail "names were kept that no build will be told"
[ "$(wc -c < locks/owed.names)" -lt 400 ] || fail "the ledger has more commands than the record"
