#!/bin/sh
# The stress demonstration, with an editor's bursts and then with large ones.
set -eu

"$BIN/stress" "$PROGRAM" --rounds 15
"$BIN/stress" "$PROGRAM" --rounds 3 --burst 100

# It has to notice a missed file. This stand-in leaves out each request's first name.
cat > forgetful <<'END'
#!/bin/sh
dir=$1
shift 2
if [ "$1" = --changed ]; then shift 2; fi
exec "$PROGRAM" "$dir" run "$@"
END
chmod +x forgetful
if "$BIN/stress" ./forgetful --rounds 2 > out 2> err; then exit 1; fi
grep -q 'told of all that changed' err
