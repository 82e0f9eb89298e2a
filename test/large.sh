#!/bin/sh
# Runs large networks through the built program, $PROGRAM.
set -e

# No route is too long to be found.
awk 'BEGIN {
  for (i = 0; i < 1000; i++) print "radio r" i, i * 100, 0
  print "at 0s send r0 r999"
}' | "$PROGRAM" > out
grep -q '^Packet 1, r0 to r999: delivered in .*, over 999 hops$' out

# On a grid of 400 radios, one in seven walks off. Every packet's journey still ends.
awk 'BEGIN {
  for (i = 0; i < 400; i++) print "radio r" i, (i % 20) * 70, int(i / 20) * 70
  for (i = 0; i < 400; i += 7) print "at 0s move r" i, (i * 37) % 1400, (i * 91) % 1400, "over 200s"
  for (i = 0; i < 20; i++) print "at 1s send r" i * 9, "r" 399 - i * 9, "every 1s until 50s"
}' | "$PROGRAM" > out
test "$(grep -c '^Packet ' out)" = 1000
test "$(grep -cE ' (receives it|drops it: .*)$' out)" = 1000
grep -q ' salvages it, ' out

# The most packets that a scenario may have.
printf 'radio a 0 0\nradio b 50 0\nat 1ms send a b every 1ms until 1000s\n' | "$PROGRAM" > out
grep -qx 'Delivered 1,000,000 of 1,000,000 packets.' out

# The same with a lifetime and resends. A hundred times, c is briefly out of reach. That costs the 31
# packets that leave from 20ms before until the first error is back, 10ms after. All are saved.
awk 'BEGIN {
  print "lifetime 1s\nresends 10\nradio a 0 0\nradio b 100 0\nradio c 200 0"
  print "at 1ms send a c every 1ms until 1000s"
  for (i = 5; i < 1000; i += 10) print "at " i "s move c 900 0\nat " i ".05s move c 200 0"
}' | "$PROGRAM" > out
grep -qx 'Delivered 1,000,000 of 1,000,000 packets.' out
test "$(grep -c ' receives it$' out)" = 1000000
tail -n 1 out | grep -qx 'Resending saved 3,100 of 3,100 packets.'

# The sender forgets every 100ms. That loses no packet, and takes a discovery each time.
awk 'BEGIN {
  print "radio a 0 0\nradio b 50 0\nat 1ms send a b every 1ms until 1000s"
  for (i = 100; i < 1000000; i += 100) print "at " i "ms forget a"
}' | "$PROGRAM" > out
grep -qx 'Delivered 1,000,000 of 1,000,000 packets.' out
test "$(grep -c '^Discovery ' out)" = 10000
