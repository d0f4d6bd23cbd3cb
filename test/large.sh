#!/bin/sh
# Runs the built program on a very detailed coast, and on thousands of gores.
set -e

count() { grep -c "$1" || true; }

# A million points, wandering twenty times around the world.
awk 'BEGIN {
  for (i = 0; i < 1000000; i++) printf "%.5f %.5f\n", 85 * sin(i / 7001), i * 0.0072 - 3600
}' > coast

"$PROGRAM" coast --diameter 100 > usual.svg
[ "$(count 'class="outline"' < usual.svg)" = 12 ]
[ "$(grep 'class="coast"' usual.svg | tr -cd L | wc -c)" -ge 999999 ]

"$PROGRAM" coast --diameter 100 --pole 90,45 | cmp - usual.svg

"$PROGRAM" coast --diameter 400 --pole -20,135 --out rotated
[ "$(cat rotated/*.svg | count 'class="outline"')" = 36 ]

# Once it's closed, it's shaded under the very same coast, with no line too long for an XML reader.
head -n 1 coast | cat coast - > ring
for pole in 90,0 -20,135; do
  "$PROGRAM" ring --diameter 100 --pole $pole | grep 'class="coast"' > plain
  "$PROGRAM" ring --diameter 100 --pole $pole --shade > shaded.svg
  grep 'class="coast"' shaded.svg | cmp - plain
  [ "$(count 'class="land"' < shaded.svg)" -ge 12 ]
  awk 'length > 1000000 { exit 1 }' shaded.svg
done

# Tabs leave all of that coast and land as it is.
grep -E 'class="(coast|land)"' shaded.svg > map
"$PROGRAM" ring --diameter 100 --pole -20,135 --shade --tab 20 > tabbed.svg
grep -E 'class="(coast|land)"' tabbed.svg | cmp - map
[ "$(count 'class="tab"' < tabbed.svg)" = 12 ]

# A second copy of the ring is noticed, and so is a point that comes after the ring has closed.
{ cat ring; echo; cat ring; echo; cat ring; echo '1 2'; } |
  "$PROGRAM" --diameter 100 --shade 2> messages > /dev/null
cmp - messages <<END
gores: open coastlines aren't shaded: 1, the first on line 2000005
gores: a coastline closes on line 3000005 and then goes on: is a blank line missing?
gores: repeated coastlines swap land and sea: 1, the first on line 1000003
END

# Repeats are found among many islands without comparing every pair. These lines end in bare CRs.
awk 'BEGIN {
  for (i = 0; i < 250000; i++) {
    east = i % 200000 / 1000
    printf "0 %.3f\r0.1 %.3f\r0 %.3f\r0 %.3f\r\r", east, east, east + 0.1, east
  }
}' | "$PROGRAM" --diameter 100 --shade 2> messages > /dev/null
echo 'gores: repeated coastlines swap land and sea: 50000, the first on line 1000001' | cmp - messages

# The equator crosses every one of the gores.
printf '0 0\n0 120\n0 240\n0 360\n' > equator
[ "$("$PROGRAM" equator --diameter 10 --gores 3600 | count 'class="coast"')" = 3600 ]

# These gores are in two parts, with three tabs between them.
[ "$("$PROGRAM" equator --diameter 200 --gores 3600 --tab 20 | count 'class="tab"')" = 10800 ]
