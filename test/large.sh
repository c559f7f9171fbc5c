#!/bin/sh
# Runs the built program on a net far finer than any tent maker's: 14,641 nodes and 16 poles. They
# start level, so the search has to tip the canopy away from seats that run out under its south edge.
set -eu

awk -v last=120 'BEGIN {
  for (y = 0; y <= last; y++) for (x = 0; x <= last; x++) {
    on_side = x % last == 0
    on_end = y % last == 0
    if ((on_side && y % (last / 4) == 0) || (on_end && x % (last / 4) == 0))
      print "pole n" x "_" y, x * 12 / last, y * 12 / last, "4 2.5 3 3.5 4.5 5 5.5 6"
    else
      print "knots n" x "_" y
    if (x > 0) print "cord", (on_end ? 100 : 1), "n" (x - 1) "_" y, "n" x "_" y
    if (y > 0) print "cord", (on_side ? 100 : 1), "n" x "_" (y - 1), "n" x "_" y
  }
  print "seating guests 4 -1 8 8"
}' > net

"$PROGRAM" net > report
head -n 1 report | grep -q '^READY'
test "$(grep -c ' drip point n' report)" = 14641

# The same net has to get through two more conditions, with a limit on every cord and pole.
cp net wedding
cat >> wedding <<'END'
condition downpour weight 20
condition day-five weight 15 tension 400
END
awk '$1 == "cord" { print "limit cord 100000", $4, $3 } $1 == "pole" { print "limit pull 100000", $2 }' \
  net >> wedding

"$PROGRAM" wedding > report
head -n 1 report | grep -q '^READY'
test "$(grep -c '  ready$' report)" = 3
test "$(grep -c '^cord .* 100000 ' report)" = 29040

# Every node inside the rim has a drain, so it's a drip point. Some of them are over the seats.
cp net sieve
awk 'BEGIN { for (y = 1; y < 120; y++) for (x = 1; x < 120; x++) print "drain n" x "_" y }' >> sieve

code=0
"$PROGRAM" sieve --tries 100 > report || code=$?
test "$code" = 1
head -n 1 report | grep -q 'runoff lands on the guests'
test "$(grep -c ' drip point n' report)" = 14641
test "$(awk '$5 == "drip" && $1 == $7' report | wc -l)" -ge 14161
grep -q '^n60_30 .* ON guests$' report
