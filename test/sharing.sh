#!/bin/sh
# All who can write a folder of locks can use its files. The tests run as one user, so they go by modes.
set -eu
. "$(dirname "$0")/helpers.sh"

for modes in 777:666 2770:660 755:600; do
  locks=locks-${modes%:*}
  mkdir -m "${modes%:*}" "$locks"
  for page in a b; do
    (umask 077; expect_exit 0 run --changed $page.md sh -c umask)
    expect_file out 0077
  done
  (cd "$locks"; stat -c %a build.lock next.lock owed.names build-2.log) | sort -u > out
  expect_file out "${modes#*:}"
done

# This lists every file that's there with a request in the queue, and its mode.
cat > build.sh <<'END'
umask
[ -n "$ONEBUILD_CHANGED" ] && [ ! -e listed ] || exit 0
touch begun
for _ in $(seq 3000); do [ -s queued ] && break; sleep 0.02; done
(cd locks; stat -c '%a %n' $(ls -A)) > listed
END

locks=locks
build() { (umask $mask; run --changed a.md sh build.sh); }

# Whatever the folder and the umask, a file has what the umask allows and what the folder's writers
# need, and no more. That goes for a folder that's opened up after its first use, too.
for folder in 700 755 770 775 2770 2775 707 777 2777; do
  for mask in 0000 0022 0027 0077; do
    for at_first in $folder 700; do
      rm -rf locks begun queued listed
      mkdir -m $at_first locks
      expect_exit 0 build
      chmod $folder locks
      build > first 2> err &
      await test -e begun
      build > second 2> queued
      wait $!
      for caller in out first second; do expect_file $caller $mask; done

      wanted=$((0666 & ~mask))
      [ $((0$folder & 0020)) = 0 ] || wanted=$((wanted | 0060))
      [ $((0$folder & 0002)) = 0 ] || wanted=$((wanted | 0006))
      [ "$(wc -l < listed)" = 7 ] || fail "expected seven files, but got: $(cat listed)"

      # Nobody else is waiting for a build from before the folder was shared.
      [ $at_first = $folder ] || sed -i '/build-1.log/d' listed
      if grep -v "^$(printf %o $wanted) " listed; then
        fail "in a folder of mode $folder under umask $mask, those should have $(printf %o $wanted)"
      fi
    done
  done
done
