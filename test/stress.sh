#!/bin/sh
# The stress demonstration, with an editor's bursts and then with large ones.
set -eu

"$BIN/stress" "$PROGRAM" --rounds 15
"$BIN/stress" "$PROGRAM" --rounds 3 --burst 100
