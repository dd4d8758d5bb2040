#!/bin/sh
# Runs the built program, $PROGRAM, on large orders. It starts in an empty folder.
set -eu

printf 'material,thickness,radius,correction\nsteel,1,1,1.75\n' > bends.csv

# A comb with 500 teeth, each with a lip, and 5,000 holes in its base.
awk 'BEGIN {
  print "part comb material=steel thickness=1"
  print "base width=10000 depth=120"
  for (i = 0; i < 500; i++) {
    print "flap tooth" i " on=base edge=front height=H from=" 20 * i + 5 " to=" 20 * i + 15
    print "flap lip" i " on=tooth" i " edge=tip height=10"
    for (j = 1; j <= 10; j++) print "hole on=base x=" 20 * i + 10 " y=" 10 * j " diameter=4"
  }
  print "size one H=30"
}' > comb.part
"$PROGRAM" comb.part --table bends.csv --out comb > out
[ "$(cat out)" = "comb-one: cut 1, blank 10000.00 x 156.50 mm" ]
[ "$(grep -c '<path' comb/comb-one.svg)" = 1 ]
[ "$(grep -c '<circle' comb/comb-one.svg)" = 5000 ]
[ "$(grep -c '<line .*dasharray' comb/comb-one.html)" = 1000 ]
[ "$(grep -c '<text' comb/comb-one.html)" = 1000 ]

# The one place where the metal is too thin is found.
{ cat comb.part; echo "hole on=base x=9990 y=104.99 diameter=4"; } > thin.part
code=0
"$PROGRAM" thin.part --table bends.csv --out refused 2> err || code=$?
[ "$code" = 1 ]
grep -q 'thin.part:6004: size one: the hole .* is 0.99 from the hole on line 6002' err

# One bad hole among them is found, and nothing is written.
echo "hole on=lip499 x=9990 y=4 diameter=2" >> comb.part
code=0
"$PROGRAM" comb.part --table bends.csv --out refused 2> err || code=$?
[ "$code" = 1 ]
grep -q 'comb.part:6004: size one: the hole .* is 1.00 from the bend of flap lip499' err
[ ! -e refused ]

# A channel in 200 sizes, and in the largest that can be ordered.
awk 'BEGIN {
  print "part channel material=steel thickness=1"
  print "base width=W depth=W"
  print "flap left on=base edge=left height=W"
  print "flap right on=base edge=right height=W bend=down"
  print "hole on=right x=W/2 y=W/2 diameter=W/2"
  for (i = 1; i <= 200; i++) print "size s" i " W=" 20 + i
  print "size largest W=1000000"
}' > channel.part
"$PROGRAM" channel.part --table bends.csv --out channels > out
[ "$(ls channels | wc -l)" -eq 402 ]
[ "$(tail -n 1 out)" = "channel-largest: cut 1, blank 2999996.50 x 1000000.00 mm" ]

# A folder that ends in /. is made on a real disk too.
"$PROGRAM" channel.part --table bends.csv --out dotted/. > out
diff -r channels dotted

# The most openings that rows may make: as a grid, as one column, and as vents across a whole plate.
# Comparing each with all the others took from 20 to 50 seconds.
rows() {
  printf 'part rows material=steel thickness=1\nbase width=1000000 depth=1000000\n' > rows.part
  printf '%s\n' "$@" "size one" >> rows.part
  timeout 15 "$PROGRAM" rows.part --table bends.csv --out rows > out 2> err
}

grid="slot on=base x=10 y=10 width=7 height=4 to_x=4000 count_x=400 to_y=2500 count_y=250"
for line in "$grid" \
  "slot on=base x=10 y=10 width=7 height=4 to_y=500005 pitch_y=5" \
  "cutout on=base x=500000 y=10 width=900000 height=4 radius=1 to_y=900000 count_y=100000"
do
  rows "$line"
  [ "$(grep -c '<path' rows/rows-one.svg)" = 100001 ]
  [ "$(grep -c '<path' rows/rows-one.html)" = 100001 ]
  grep -q '<td>100000</td>' rows/rows-one.html
done

# The one opening among them that a hole touches, or is too near, is found.
refused() {
  code=0
  rows "$grid" "$1" || code=$?
  [ "$code" = 1 ]
  grep -q "rows.part:4: size one: $2" err
}

refused "hole on=base x=2000 y=1503 diameter=2" "the hole .* runs into the slot on line 3"
refused "hole on=base x=2000 y=1503.99 diameter=2" ".* is 0.99 from the slot on line 3, at x=2000.00 y=1500.00"
refused "hole on=base x=9000 y=10 diameter=2 to_x=9000 pitch_x=1" ".* the limit is 100000"

# With a kerf, the largest grid and the largest blank are still drawn exactly.
printf 'material,thickness,radius,correction,kerf\nsteel,1,1,1.75,0.15\n' > bends.csv
rows "$grid"
[ "$(grep -c 'A1.925,1.925' rows/rows-one.svg)" = 100000 ]
[ "$(grep -c 'A2.000,2.000' rows/rows-one.html)" = 100000 ]
"$PROGRAM" channel.part --table bends.csv --out channels > out
grep -q 'M-0.075,1000000.075 L2999996.575,1000000.075 ' channels/channel-largest.svg

# The one gap in the comb that's too narrow for the beam is found.
sed '$d' comb.part > gap.part
"$PROGRAM" gap.part --table bends.csv --out comb > out
echo "flap last on=base edge=front height=20 from=9995.15" >> gap.part
code=0
"$PROGRAM" gap.part --table bends.csv --out refused 2> err || code=$?
[ "$code" = 1 ]
grep -q 'gap.part:6004: size one: the gap between last and tooth499 is 0.15,' err
[ ! -e refused ]

# 500 tabs each find their own slot in the last row of the largest grid, and one that misses is named.
awk 'BEGIN {
  print "part tabs material=steel thickness=1"
  print "base width=10000 depth=2100"
  print "slot on=base x=10 y=10 width=10.2 height=2.6 to_x=9990 count_x=500 to_y=2000 count_y=200"
  for (i = 0; i < 500; i++) {
    print "flap wall" i " on=base edge=front height=30 from=" 20 * i + 5 " to=" 20 * i + 15
    print "flap top" i " on=wall" i " edge=tip height=2000.5"
    print "flap tab" i " on=top" i " edge=tip height=35"
  }
  print "size one"
}' > tabs.part
timeout 30 "$PROGRAM" tabs.part --table bends.csv --out tabs > out
[ "$(grep -c '<text' tabs/tabs-one.html)" = 1500 ]
sed '/^flap top499/s/2000.5/2000.51/' tabs.part > missed.part
code=0
"$PROGRAM" missed.part --table bends.csv --out refused 2> err || code=$?
[ "$code" = 1 ]
grep -q 'missed.part:1503: size one: flap tab499 overlaps base once the part is folded' err
