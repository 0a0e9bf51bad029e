#!/bin/sh
# Tries the built program, $PROGRAM, on its own sample. It runs in an empty folder.
set -e

"$PROGRAM" sample demo
"$PROGRAM" chart demo -o chart.svg
python3 -c 'import xml.dom.minidom as dom; dom.parse("chart.svg")'
grep -q '19 of 91 robot passes clearly failed' chart.svg

# In the sample, Oryx breaks down and Gazelle's brush is worn.
"$PROGRAM" list robots demo > robots.csv
test "$(cut -d, -f1 robots.csv | tr '\n' ' ')" = 'robot Oryx Gazelle Ibex Falcon '

code=0
"$PROGRAM" list days missing 2> error || code=$?
test "$code" = 2
grep -q 'no such file or folder' error
"$PROGRAM" --help | grep -q usage
