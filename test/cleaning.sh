#!/bin/sh
# Cleaning the project takes nothing from onebuild.
set -eu
. "$(dirname "$0")/helpers.sh"

# Like git clean, this removes all but the source.
cat > clean <<'END'
for name in $(ls -A); do [ "$name" = page.md ] || rm -rf "$name"; done
END

cat > build <<'END'
page=$(cat page.md)
echo begin >> ../journal
. ../linger
echo "$page" > site
echo end >> ../journal
END

mkdir project
cd project

save() {
  echo "save $1" > page.md
  queue "../save-$1" sh -c "$2"
}

expect_two_builds() {
  let_go
  expect_callers_succeed
  expect_builds ../journal 2
  expect_file site "save $1"
  rm ../journal
}

# It's cleaned during a build, with a caller queued.
hold
save 1 'sh ../build'
await test -s ../journal
save 2 'sh ../build'
sh ../clean
save 3 'sh ../build'
expect_two_builds 3

# The build itself begins by cleaning.
hold
for n in $(seq 12); do
  save "$n" 'sh ../clean; sh ../build'
  await test -s ../journal
done
expect_two_builds 12

# A build finds nothing of onebuild's in the project.
echo hello > page.md
run sh -c 'ls -A; cat page.md' > ../out 2> ../said
expect_file ../out "$(printf 'page.md\nsite\nhello')"

# The folder is private, and goes by the working folder alone, however that was reached.
state=$(state_folder)
[ "$(stat -c %a:%u "$state")" = "700:$(id -u)" ] || fail "$state isn't private"
expect_state() { [ "$(state_folder)" = "$state" ] || fail "the folder changed with $1"; }
(export HOME="$top" TMPDIR="$top" XDG_RUNTIME_DIR="$top" USER=x PWD=/ && expect_state "the variables")
ln -s project ../link
(cd ../link && expect_state "a link")
mv ../project ../renamed
expect_state "a new name"

# Another working folder has another, even if it has the path and the inode of one that was removed.
cd "$top"
rm -r renamed
mkdir renamed
cd renamed
if has_creation_times; then
  [ "$(state_folder)" != "$state" ] || fail "a new project got the folder of a removed one"
fi
rm -r "$state"

# Even a project that is /tmp has it outside.
case $(cd /tmp && state_folder) in /var/tmp/*) ;; *) fail "the folder for /tmp is inside it" ;; esac
