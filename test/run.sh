#!/bin/sh
# Tests the output and exit codes of the built program, $PROGRAM. It runs in an empty folder.
set -e

printf 'radio ann 0 0\nradio bob 100 0\nat 0s send ann bob\n' > pair.txt
"$PROGRAM" pair.txt > out
grep -qx 'Packet 1, ann to bob: delivered in 30ms, over 1 hop' out

code=0
echo 'nonsense' | "$PROGRAM" 2> err || code=$?
test "$code" = 1
grep -q '^routes: line 1: ' err

# README.md shows this example, and all that it prints.
top="$(dirname "$0")/.."
{ cat "$top/examples/detour.txt"; "$PROGRAM" "$top/examples/detour.txt"; } | grep . > shown
sed -n '/^## Running/,/^## Writing/s/^    //p' "$top/README.md" > quoted
grep -vE '^(stet|tmp/main) ' quoted | diff - shown

# The longer example.
"$PROGRAM" "$top/examples/valley.txt" > out
grep -q '5.020s  bob salvages it, by ann > bob > cat > dan$' out
grep -qx 'Delivered 4 of 5 packets.' out

# The largest numbers that a scenario may have.
"$PROGRAM" > out <<'END'
range 3000000000
radio ann -1000000000 -1000000000
radio bob 1000000000 1000000000
at 1000000000s move ann 1000000000 1000000000 over 1000000000s
at 1000000000s send ann bob
END
grep -qx 'Delivered 1 of 1 packet.' out

# A reader that stops early.
echo 'at 1s send ann bob every 1ms until 20s' | cat pair.txt - > long.txt
{ "$PROGRAM" long.txt 2> err || echo $? > code; } | head -n 1 > out
test "$(cat code)" = 141
test ! -s err

# Output that can't be written. Not every system has this device.
if [ -w /dev/full ]; then
  code=0
  "$PROGRAM" pair.txt > /dev/full 2> err || code=$?
  test "$code" = 3
  grep -q '^routes: the output is incomplete: ' err
fi
