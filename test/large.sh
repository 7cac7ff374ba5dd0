#!/bin/sh
# Runs the built program on a large survey, on one very deep pit, and on a pit that's all overlaps.
set -eu

awk 'BEGIN {
  print "pit,top,bottom,clay,pH"
  for (pit = 0; pit < 50000; pit++)
    for (layer = 0; layer < 6; layer++) print "P" pit "," layer * 20 "," layer * 20 + 20 "," layer ",6.5"
}' > survey.csv
"$PROGRAM" survey.csv > out
test "$(wc -l < out)" -eq 600001
test "$(grep -c ',30,60,clay,1.66667,1$' out)" -eq 50000

awk 'BEGIN {
  print "pit,top,bottom,clay"
  for (top = 299999; top >= 0; top--) print "core," top "," top + 1 "," top
}' > core.csv
"$PROGRAM" core.csv --intervals 0-600000 --digits 7 > out
test "$(tail -n 1 out)" = "core,0,600000,clay,149999.5,0.5"

awk 'BEGIN { print "pit,top,bottom,clay"; for (n = 0; n < 100000; n++) print "p,0,5,1" }' > copies.csv
code=0
"$PROGRAM" copies.csv > out 2> err || code=$?
test "$code" -eq 1
test "$(wc -l < out)" -eq 1
test "$(grep -c overlaps err)" -eq 99999

# Every row with no bottom overlaps every other row, but each is reported only once.
awk 'BEGIN {
  print "pit,top,bottom,clay"
  for (n = 0; n < 100000; n++) print "p," n ".00000000000001," n + 1 ",1\np," n ",,-9999"
}' > bedrock.csv
code=0
"$PROGRAM" bedrock.csv --missing -9999.0 > out 2> err || code=$?
test "$code" -eq 1
test "$(wc -l < out)" -eq 1
test "$(grep -c 'overlaps line 3 (0 and below)$' err)" -eq 199999

# The deep pit by mass, with every other layer rock, and rock with no bottom below them.
awk 'BEGIN {
  print "pit,top,bottom,soc,bd,stones\ncore,300000,,granite,,100"
  for (top = 0; top < 300000; top++) print "core," top "," top + 1 ",2,1.5," (top % 2 ? 100 : 20)
}' > stony.csv
"$PROGRAM" stony.csv --intervals 0-600000 --property soc --density bd --stones stones --stock soc=% > out
test "$(tail -n 1 out)" = "core,0,600000,soc,2,0.25,360000"

# One density is filled into a run of 300,000 horizons, which are listed from the bottom up.
awk 'BEGIN {
  print "pit,top,bottom,soc,bd\ncore,-1,0,2,1\ncore,300000,300001,2,2"
  for (top = 299999; top >= 0; top--) print "core," top "," top + 1 "," (top % 2 ? 1 : 3) ","
}' > lost.csv
"$PROGRAM" lost.csv --intervals 0-300000 --property soc --density bd --stock soc=% --fill-density > out
test "$(tail -n 1 out)" = "core,0,300000,soc,2,1,900000"
