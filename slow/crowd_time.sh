#!/bin/sh
# 2,000 different commands at once. It's timed, so run it with the machine to itself:
#
#     stet build && slow/crowd_time.sh
set -eu

project=$(cd "$(dirname "$0")/.." && pwd)
scratch=$(mktemp -d)
trap 'rm -rf "$scratch"' EXIT
cd "$scratch"
PROGRAM=${PROGRAM-$project/tmp/main} "$project/test/crowd_time.sh" 2000
