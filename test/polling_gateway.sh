#!/bin/sh
# One corner of a still grid of 30 by 30 radios sends to all the others at once, so every radio is
# asked for hundreds that it doesn't know. The built program, $PROGRAM, gets a minute of CPU time.
set -e
ulimit -t 60

awk 'BEGIN {
  for (i = 0; i < 900; i++) print "radio r" i, i % 30 * 70, int(i / 30) * 70
  for (i = 1; i < 900; i++) print "at 0s send r0 r" i
}' | "$PROGRAM" > out
grep -qx 'Delivered 899 of 899 packets.' out
tail -n 1 out | grep -q ' 17,545 transmissions, discovery 1,224,210, and reporting breaks 0.$'
