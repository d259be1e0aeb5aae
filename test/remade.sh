#!/bin/sh
# A project's first build is full, whatever was there before.
set -eu
. "$(dirname "$0")/helpers.sh"

if ! has_creation_times; then
  echo "this file system can't tell a new folder from a removed one" > "$SKIP_FILE"
  exit
fi

# The folder of locks is made first, so that each project can get the last one's inode.
mkdir locks
for locks in ../locks ''; do
  for site in blog shop shop; do
    mkdir $site
    told=$(cd $site; for page in a b; do run --changed $page.md sh ../print_list; done)
    [ -n "$locks" ] || (cd $site; remove_state)
    rmdir $site
    [ "$(echo $told)" = 'everything b.md' ] || fail "a new $site's builds were told: $(echo $told)"
  done
done
