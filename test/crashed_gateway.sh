#!/bin/sh
# A room of 64 radios loses its gateway. They overhear each other's salvages and errors, so each
# comes to remember thousands of routes. The built program, $PROGRAM, gets a minute of CPU time.
set -e
ulimit -t 60

room() {
  awk 'BEGIN {
    print "radio g 0 0"
    for (i = 0; i < 64; i++) print "radio r" i, i % 8 * 5, int(i / 8) * 5
    for (i = 0; i < 64; i++) print "at 0s send r" i, "g every 60s until 60s"
  }'
}

{ room; echo 'at 30s crash g'; } | "$PROGRAM" > out
grep -qx 'Delivered 64 of 128 packets.' out
tail -n 1 out | grep -q ' 8,192 transmissions, discovery 128, and reporting breaks 129,024.$'
