#!/bin/sh
# Tries the built program, $PROGRAM, on its own sample. It runs in an empty folder.
set -e

"$PROGRAM" sample demo
"$PROGRAM" chart demo -o chart.svg
python3 -c 'import xml.dom.minidom as dom; dom.parse("chart.svg")'
grep -q 'Dust took 9,644 kWh' chart.svg
grep -q '19 of 91 robot passes clearly failed' chart.svg

# In the sample, Oryx breaks down and Gazelle's brush is worn. README.md shows this table.
"$PROGRAM" list robots demo > robots.csv
diff - robots.csv <<END
robot,dust_removed_percent,passes,cleaned,weak,no_effect,already_clean
Oryx,20.09,26,10,0,12,2
Gazelle,25.04,11,0,7,0,2
Ibex,94.07,30,13,0,0,15
Falcon,98.75,24,21,0,0,0
END

# The sample has no ratings.csv, and no path to that name may make one.
ln -s demo linked
ln -s demo/ratings.csv dangling.svg
for out in "$PWD/demo/ratings.csv" linked/ratings.csv dangling.svg; do
  code=0
  "$PROGRAM" chart demo -o "$out" 2> error || code=$?
  test "$code" = 2
  test ! -e demo/ratings.csv
done

# Asking where the output leads mustn't get in the way of a pipe.
"$PROGRAM" chart demo -o /dev/fd/1 | cmp - chart.svg

code=0
"$PROGRAM" list days missing 2> error || code=$?
test "$code" = 2
grep -q 'no such file or folder' error
"$PROGRAM" --help | grep -q usage
