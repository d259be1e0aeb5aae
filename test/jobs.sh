#!/bin/sh
# Which requests share a build, with real folders and arguments.
set -eu
. "$(dirname "$0")/helpers.sh"

callers=

# Queues a request from a folder, and saves what its caller sees under a name.
ask() {
  name=$1
  folder=$2
  shift 2
  (cd "$folder" && exec "$PROGRAM" --dir "$top/state" run "$@") > "$name.out" 2> "$name.err" &
  callers="$callers $!"
  await test -s "$name.err"
}

hold
ask first . sh linger

mkdir blog shop
ln -s shop link
echo blog > blog/title
echo shop > shop/title
for project in blog shop link; do ask $project $project sh -c 'cat title; echo built >> count'; done

ask joined . printf '[%s]' 'a b'
ask apart . printf '[%s]' a b
ask byte_376 . printf %s "$(printf '\376')"
ask byte_377 . printf %s "$(printf '\377')"

let_go
for caller in $callers; do wait "$caller"; done

# Two projects get a build each, and two paths to one project share one.
expect_file blog.out blog
expect_file shop.out shop
expect_file link.out shop
expect_file blog/count built
expect_file shop/count built

expect_file joined.out '[a b]'
expect_file apart.out '[a][b]'
expect_file byte_376.out "$(printf '\376')"
expect_file byte_377.out "$(printf '\377')"
