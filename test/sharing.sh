#!/bin/sh
# All who can write a folder of locks can use its files. The tests run as one user, so they go by modes.
set -eu
. "$(dirname "$0")/checks.sh"

for modes in 777:666 2770:660 755:600; do
  dir=locks-${modes%:*}
  mkdir -m "${modes%:*}" "$dir"
  for page in a b; do
    (umask 077; expect_exit 0 "$PROGRAM" --dir "$dir" run --changed $page.md sh -c umask)
    expect_file out 0077
  done
  (cd "$dir"; stat -c %a build.lock next.lock owed.names build-2.log) | sort -u > out
  expect_file out "${modes#*:}"
done
