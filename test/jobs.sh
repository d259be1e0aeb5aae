#!/bin/sh
# Which requests share a build, with real folders and arguments.
set -eu
. "$(dirname "$0")/helpers.sh"

locks=$top/state
hold
queue first sh linger

mkdir blog shop
ln -s shop link
echo blog > blog/title
echo shop > shop/title
for project in blog shop link; do
  cd $project
  queue ../$project sh -c 'cat title; echo built >> count'
  cd ..
done

queue joined printf '[%s]' 'a b'
queue apart printf '[%s]' a b
queue byte_376 printf %s "$(printf '\376')"
queue byte_377 printf %s "$(printf '\377')"

let_go
expect_callers_succeed

# Two projects get a build each, and two paths to one project share one.
expect_file blog.out blog
expect_file shop.out shop
expect_file link.out shop
expect_file blog/count built
expect_file shop/count built

expect_file joined.out '[a b]'
expect_file apart.out '[a][b]'
expect_file byte_376.out "$(printf '\376')"
expect_file byte_377.out "$(printf '\377')"
