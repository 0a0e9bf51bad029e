#!/bin/sh
# Runs $PROGRAM on a year of readings from many rows, which robots clean every night. Robot R0 stops
# working in September, and no other may be blamed.
set -e

mkdir farm
echo time,rain_mm > farm/rain.csv
awk -v rows="${ROWS:-100}" 'BEGIN {
  readings = "farm/readings.csv"
  robots = "farm/robots.csv"
  print "time,row,energy_kwh,sunlight_w_m2,panel_temp_c,limited" > readings
  print "time,robot,row" > robots
  split("31 28 31 30 31 30 31 31 30 31 30 31", days_in)
  for (month = 1; month <= 12; month++) for (day = 1; day <= days_in[month]; day++) {
    date = sprintf("2026-%02d-%02d", month, day)
    for (row = 0; row < rows; row++) {
      dust[row] += 0.003
      kw = 50 * (1 - dust[row]) * (0.995 + 0.01 * rand())
      for (hour = 0; hour < 24; hour++) {
        sun = hour >= 6 && hour < 18 ? int(1000 * sin((hour - 5.5) / 12 * 3.14159)) : 0
        printf "%s %02d:00,%d,%.2f,%d,25,0\n", date, hour, row, kw * sun / 1000, sun > readings
      }
      robot = int(row / 10)
      printf "%s 22:00,R%d,%d\n", date, robot, row > robots
      if (robot > 0 || month < 9) dust[row] = 0
    }
  }
}'

"$PROGRAM" chart farm -o chart.svg
python3 -c 'import xml.etree.ElementTree as tree; tree.parse("chart.svg")'

"$PROGRAM" list passes farm > passes.csv
grep -E ',(weak|no effect),' passes.csv > failures.csv
test "$(cut -d, -f3 failures.csv | sort -u)" = R0
test "$(grep -c ',2026-0[1-8]-' failures.csv)" = 0
test "$(wc -l < failures.csv)" -gt 1000

# One month's report shows that R0 worked in August, and did nothing in October.
"$PROGRAM" list robots farm --from 2026-08-01 --to 2026-08-31 | grep -qE '^R0,[0-9.]*,310,[0-9]+,0,0,'
"$PROGRAM" list robots farm --from 2026-10-01 --to 2026-10-31 > robots.csv
sed -n 2p robots.csv | grep -qE '^R0,0\.[0-9]+,310,0,'
"$PROGRAM" chart farm --from 2026-10-01 --to 2026-10-31 -o chart.svg
python3 -c 'import xml.etree.ElementTree as tree; tree.parse("chart.svg")'
grep -q '1 Oct 2026 to 31 Oct 2026' chart.svg

# The same year with a diary. The crew washes every row monthly, until R0 stops.
echo time,until,row,event > farm/diary.csv
for month in 01 02 03 04 05 06 07 08; do
  echo "2026-$month-15 20:00,,,wash" >> farm/diary.csv
done
printf '2026-10-05,2026-10-07,,storm\n2026-12-01,,,fault\n' >> farm/diary.csv

"$PROGRAM" chart farm -o chart.svg
python3 -c 'import xml.etree.ElementTree as tree; tree.parse("chart.svg")'
test "$(grep -o 'Hand wash at [^<]* kW when clean' chart.svg | wc -l)" = $((8 * ${ROWS:-100}))

"$PROGRAM" list passes farm | grep -E ',(weak|no effect),' > failures.csv
test "$(cut -d, -f3 failures.csv | sort -u)" = R0
test "$(grep -cE ',2026-(0[1-8]-|10-0[4-7]|12-)' failures.csv)" = 0
