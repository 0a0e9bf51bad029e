# Reviews

## 2027-01-08, at e5647aa

### What I tried
- 90 simulated farms with known dust: passes every 1 to 14 days, good, worn and dead robots, 0 to 1.5% of noise,
  and an estimated reference, a rating or hand washes. No good pass, and no pass over clean panels, failed in those.
- 750 random farms with diaries, limits, wild days and `--clean-row`, each with a random range. Nothing panicked,
  every chart was well formed, the range's lists matched the whole record's, and two ranges that meet added up.
- Odd files and options: a BOM, CRLF, stray quotes, files cut short or doubled, Arabic and markup in names, the years
  1 to 9999, bad dates, and `-o` through links to the records. Nothing wrong, but a robot log that's cut inside its
  last row's name gives an unmeasured row of that name.
- A year of 1,000 rows took 4 to 7 s and 1 GB, and ten years of 50 rows took 12 s.

### Bugs, worst first
The script at the end makes each folder. Its panels do 3% to 15% worse in the first and last three hours of sun.

**1. Missing hours fail a working robot, even over panels with no dust.**
- Input: `list passes holes`. The row never has any dust, and Good passes every night. From 21 to 30 January,
  `energy_kwh` is blank from 09:00 to 14:00, as README.md says to leave a missing number.
- Right answer: no failure and no loss. SPEC.md says that a pass over clean panels is never a failure, and every
  reading that's there is the same as on the other days. With those hours marked as limited, the program agrees.
- It gave: nine passes with "no effect" at 96.37%, a recovery that's credited to Good, a score of 10.00% and
  40.5 kWh lost to dust, with no warning. It does the same if those hours are 0, as when an inverter trips.
- One short day is enough. In `list passes morning`, the readings stop at 09:00 on the last day, as in an export that's
  made that morning. Good removed all the dust the night before, so its pass should be "cleaned", or not judged. It's
  "no effect", from 95.98% to 96.50%, and Good scores 57.37%. Leaving those lines out gives the same verdict.

**2. A robot that does nothing can score 99%, and rank as better than the one that works.**
- Input: `list robots dead`. Good removes all the dust once a week, and Dead removes none on the other six nights.
  Dust takes 0.25 points a day, and the days have 0.5% of noise.
- Right answer: Dead has no score, as with no noise, or one near 0. The operators want proof that their robots work,
  and NOTES.md's rule 6 puts the robot that removed the least dust first.
- It gave: Good first, as the worst, with 95.79%, and Dead with 98.85%. Just 2 of Dead's 103 passes are "cleaned", and
  none fails. README.md warns that noise can give a recovery, but not that it can make a whole score.
- With the seeds 1 to 20, Dead scored 81% to 100% in six farms, and had no score in the rest.
- A month's report does it too. A nightly robot on three rows did nothing all December, at 0.1 points a day and 1% of
  noise. With `--from 2026-12-01` it scored 75.30%, with 3 of 93 passes "cleaned" and no failure.

### For the owner to decide
README.md or NOTES.md gives the rule behind each of these. I tried them, and they could hurt.
- **A robot that makes panels dirtier is never exposed.** One that added half as much dust again at each pass, as from
  85% to 78%, was "unclear" each time, so it has no score. In a farm of two rows, those drops also counted as
  storms, and excused a dead robot on the other row on the same nights.
- **A nightly worn brush, with no rating, looks perfect.** It removed a tenth of the dust each night, at 0.5 points a
  day. Every judged pass was "already clean", and the loss was 136 kWh of a real 1,380.
- **A robot can be credited for the end of a logged storm,** though rule 9 says that none is credited for one. After a
  logged storm lowered one day by 10%, a dead robot got "cleaned" and a 9-point recovery. Its score stayed 0.
- **`--clean-row` cancels the dust that the clean row gets between its washes,** though README.md says that a storm's
  dust still counts. With a logged storm of three days, a row that's cleaned nightly lost 124 kWh, and showed 0.0.
- **An unlogged 10% fault on the clean row** gave a dead robot a 10-point recovery, and a score of 11.56%.
- **A 4% seasonal dip,** with no clean row or hand washes, failed 211 of a perfect robot's 365 passes. It scored 1.39%.
- **An unlogged storm of three days** failed four of a perfect nightly robot's passes on two rows. It scored 33.33%.
- **One poor hand wash overrides a right rating.** The loss was 476 kWh of a real 1,641, and five of a dead robot's
  eight passes were "already clean".
- **A dead robot that follows a worn one** got the worn one's 24.99%.
- **A rating in watts** makes all of its row's days odd. The row is listed last with 0.0 kWh lost, and the exit code is 0.
- **Dew in a daily rain gauge,** at 0.4 mm a day for 20 days, adds up to washing rain. It left three of a dead robot's
  weekly passes unmeasured.

### The script
```python
import datetime, math, os, random

# One 50 kW row, A, with no rain. `robot(day)` names who passes at 22:00. Only Good cleans.
def farm(name, days, dust_per_day, robot, is_blank=lambda day, hour: False, noise=0):
    readings = ["time,row,energy_kwh,sunlight_w_m2,panel_temp_c,limited"]
    robots, dust, draw = ["time,robot,row"], 0, random.Random(2)
    for day in range(days):
        date = datetime.date(2026, 1, 1) + datetime.timedelta(day)
        kw = 50 * (1 - dust / 100) * (1 + draw.gauss(0, noise / 100))
        for hour in range(6, 18):
            sun = round(1000 * math.sin((hour - 5.5) / 12 * math.pi))
            low_sun = {6: .85, 7: .94, 8: .97, 15: .97, 16: .94, 17: .85}.get(hour, 1)
            kwh = "" if is_blank(day, hour) else f"{kw * low_sun * sun / 1000:.3f}"
            readings.append(f"{date} {hour:02}:00,A,{kwh},{sun},25,false")
        if robot(day): robots.append(f"{date} 22:00,{robot(day)},A")
        dust = 0 if robot(day) == "Good" else dust + dust_per_day
    os.mkdir(name)
    for file, lines in dict(readings=readings, robots=robots, rain=["time,rain_mm"]).items():
        open(f"{name}/{file}.csv", "w").write("\n".join(lines) + "\n")

farm("holes", 60, 0, lambda d: "Good", lambda d, h: 20 <= d < 30 and 9 <= h <= 14)
farm("morning", 29, .3, lambda d: "Good" if d % 14 == 13 else "", lambda d, h: d == 28 and h >= 9)
farm("dead", 120, .25, lambda d: "Good" if d % 7 == 6 else "Dead", noise=.5)
```

## 2027-01-08, a second review, at 3a8f86a

### What I tried
I looked where the review above didn't. The code hasn't changed, so its two bugs are still open.
- 1,500 simulated rows with dust that varies by the day or in spells, robots that skip nights or die partway, passes
  by day, and rain at any hour. None panicked. One good pass failed, on a day with 3 points of unlogged dust. Then I
  followed up on skipped nights, passes by day, limits that meet passes, and levels under noise. The last two gave no
  false failure.
- Spellings of `limited`, numbers and times, repeated columns, short lines, control characters in names, bad option
  values, and a full disk. Each was read rightly, or refused with a clear message.
- The chart in a browser, with a range, a diary and Arabic names. It was right, apart from the long names below.
- Long stretches with no measured day, on farms of 200 and 1,000 rows.

### Bugs, worst first
The script at the end makes each folder. No pass in it removes any dust.

**1. Passes by day hide a dead robot, or give it recoveries, if mornings and afternoons differ a little.**
- Input: `list passes noon`. Dust takes 0.15 points a day, and a dead robot passes at noon once a week. Every day, the
  row reads 3.3% high in its first hour and 3.3% low in its last, as with a light sensor that's slightly askew. There's
  no noise, and no hour is missing or limited.
- Right answer: ten passes with "no effect", a score of 0 and no recovery, since the row only ever declines. The same
  readings give just that with the passes at 22:00, in `night`. SPEC.md wants such passes exposed.
- It gave: no failure and no score, though the row ends 13% down. Nine passes are "unclear" and three "already clean".
  It also lists 12 recoveries of unknown cause that never happened.
- With the afternoons better, in `noon2`, the dead robot is credited with 12 recoveries. Three of its passes are
  "cleaned", none is "no effect", and it scores 17.36%.
- It can fail clean panels too. In `daily`, a rightly rated row never has dust, its ends differ by 5.5% each way, and
  the robot passes every noon. 11 passes are "no effect", which SPEC.md rules out, and 719.3 kWh is lost to dust. That's
  2.09%, where README.md says that noon passes put the loss off by up to half a day's dust.

**2. An eighth night off for a nightly robot can turn a year's noise into recoveries, loss and failures.**
- Input: `list recoveries off8`, and `list passes off8`. The row never has any dust, and its days have 1% of noise. The
  robot passes every night of a year, except for eight in April.
- Right answer: no failure, and next to no recoveries or loss. `off7` has the same readings and one more pass, and
  gives 2 recoveries, no failure and 150.6 kWh.
- It gave: 98 recoveries, 97 passes "cleaned", 1,298.8 kWh lost to dust, and two failures over clean panels, which
  SPEC.md rules out. The robot's score fell from 96.25% to 85.57%.
- With the seeds 1 to 100, 20 rows had 20 recoveries or more, and this one had failures. With seven nights off, none
  had over 11, or a failure. At 0.5% of noise 16 rows had that many, and at 1.5%, four had failures.
- Scattered nights do it too, from 8 up to the 30 that I tried, and a rating doesn't stop the recoveries. A dead robot
  on a dusty row went from no pass "cleaned" to 20 (`seed=31, dust_per_day=.05`).

**3. A long stretch with no measured day takes many times the memory that README.md gives.**
- Input: `list robots gap`. It's a year of 1,000 rows with nightly passes, and `panel_temp_c` is blank for 180 days, as
  when the site's sensor is broken. A logged fault on every row does the same.
- Right answer: about 1 GB, as README.md says for a year of 1,000 rows. With nothing blank, it takes 0.7 GB.
- It took 6.7 GB, and 14.2 GB with 270 days blank. With two passes a night and a fault of 181 days, 200 rows took
  5.1 GB. Each run finished within 17 s on a machine with 24 GB, but a laptop may not have the room.

### For the owner to decide
I tried each of these, and they could hurt. Each has a rule in README.md or NOTES.md, apart from the last two.
- **While the clean row is unmeasured, other rows' loss can vanish.** With `--clean-row`, and an open fault on that row
  for half of the record, a dead robot's row showed 1,356 kWh of 5,471. Its April had no loss, no failure and no odd
  day. README.md advises logging such faults, and doesn't say what they cost.
- **A row that's spelled differently in the robot log clears its robot.** With `a` for `A`, the chart's heading said
  "0 of 17 robot passes clearly failed", where 16 had. The exit code was 0, and the only signs were an unmeasured row
  and a robot with no score.
- **One day's unlogged fault can make a dead robot look good.** A day at half output, just before a weekly pass, gave
  it 79.68% for the month.
- **A rated row that's limited every midday fails its robot.** With no dust, and panels that do worse in low sun,
  59 of a nightly robot's 60 passes were "no effect", and it scored 0.
- **Logging the clean row's daily wash with only its date** leaves it no measured day, so `--clean-row` is refused. The
  message doesn't point to the diary.
- **A `diary.csv` that's a broken link is taken for no diary,** with no warning. Its logged fault then counted as dust:
  4,208 kWh for 343, and a good robot scored 17.92%.
- **Two long names can look the same in the chart's ranking.** `Sweeper-north-field-01`, at 0%, and
  `Sweeper-south-field-01`, at 100%, were both `Sweeper-…-field-01`. Only the tooltip tells them apart.

### The script
```python
import datetime, math, os, random

# Rows of 50 kW, with no rain. `hour(day)` is when the robot passes, if it does. It removes no dust.
def farm(name, days, hour, dust_per_day=0, noise=0, seed=0, slant=0, rows=1, blank_days=()):
    readings = ["time,row,energy_kwh,sunlight_w_m2,panel_temp_c,limited"]
    robots, draw = ["time,robot,row"], random.Random(seed)
    for row in range(rows):
        for day in range(days):
            date = datetime.date(2026, 1, 1) + datetime.timedelta(day)
            kw = 50 * (1 - dust_per_day * day / 100) * (1 + draw.gauss(0, noise / 100))
            for h in range(6, 18):
                sun = round(1000 * math.sin((h - 5.5) / 12 * math.pi))
                kwh = kw * (1 + slant / 100 * (h - 11.5)) * sun / 1000
                celsius = "" if day in blank_days else 25
                readings.append(f"{date} {h:02}:00,A{row},{kwh:.3f},{sun},{celsius},false")
            if hour(day): robots.append(f"{date} {hour(day)}:00,Robot,A{row}")
    os.mkdir(name)
    for file, lines in dict(readings=readings, robots=robots, rain=["time,rain_mm"]).items():
        open(f"{name}/{file}.csv", "w").write("\n".join(lines) + "\n")

weekly = lambda hour: lambda d: d % 7 == 6 and hour
farm("noon", 90, weekly(12), dust_per_day=.15, slant=-.6)
farm("noon2", 90, weekly(12), dust_per_day=.15, slant=.6)
farm("night", 90, weekly(22), dust_per_day=.15, slant=-.6)
farm("daily", 90, lambda d: 12, slant=1)
open("daily/ratings.csv", "w").write("row,clean_kw\nA0,50\n")
farm("off7", 365, lambda d: not 100 <= d < 107 and 22, noise=1, seed=66)
farm("off8", 365, lambda d: not 100 <= d < 108 and 22, noise=1, seed=66)
farm("gap", 365, lambda d: 22, noise=.3, rows=1000, blank_days=range(100, 280))  # 190 MB
```
