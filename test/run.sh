#!/bin/sh
# Tests the output and exit codes of the built program, $PROGRAM. It runs in an empty folder.
set -e

printf 'radio ann 0 0\nradio bob 100 0\nat 0s send ann bob\n' > pair.txt
"$PROGRAM" pair.txt > out
grep -qx 'Packet 1, ann to bob: delivered in 30ms, over 1 hop' out

code=0
echo 'nonsense' | "$PROGRAM" 2> err || code=$?
test "$code" = 1
grep -q '^routes: line 1: ' err
