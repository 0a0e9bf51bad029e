# Reviews

## 2027-01-08, at e5647aa

### What I tried
- 90 simulated farms with known dust: passes every 1 to 14 days, good, worn and dead robots, 0 to 1.5% of noise,
  and an estimated reference, a rating or hand washes. No good pass, and no pass over clean panels, failed in those.
- 750 random farms with diaries, limits, wild days and `--clean-row`, each with a random range. Nothing panicked,
  every chart was well formed, the range's lists matched the whole record's, and two ranges that meet added up.
- Odd files and options: a BOM, CRLF, stray quotes, files cut short or doubled, Arabic and markup in names, the years
  1 to 9999, bad dates, and `-o` through links to the records. Nothing wrong, but a robot log that's cut inside its
  last row's name gives an unmeasured row of that name.
- A year of 1,000 rows took 4 to 7 s and 1 GB, and ten years of 50 rows took 12 s.

### Bugs, worst first
The script at the end makes each folder. Its panels do 3% to 15% worse in the first and last three hours of sun.

**1. Missing hours fail a working robot, even over panels with no dust.**
- Input: `list passes holes`. The row never has any dust, and Good passes every night. From 21 to 30 January,
  `energy_kwh` is blank from 09:00 to 14:00, as README.md says to leave a missing number.
- Right answer: no failure and no loss. SPEC.md says that a pass over clean panels is never a failure, and every
  reading that's there is the same as on the other days. With those hours marked as limited, the program agrees.
- It gave: nine passes with "no effect" at 96.37%, a recovery that's credited to Good, a score of 10.00% and
  40.5 kWh lost to dust, with no warning. It does the same if those hours are 0, as when an inverter trips.
- One short day is enough. In `list passes morning`, the readings stop at 09:00 on the last day, as in an export that's
  made that morning. Good removed all the dust the night before, so its pass should be "cleaned", or not judged. It's
  "no effect", from 95.98% to 96.50%, and Good scores 57.37%. Leaving those lines out gives the same verdict.

**2. A robot that does nothing can score 99%, and rank as better than the one that works.**
- Input: `list robots dead`. Good removes all the dust once a week, and Dead removes none on the other six nights.
  Dust takes 0.25 points a day, and the days have 0.5% of noise.
- Right answer: Dead has no score, as with no noise, or one near 0. The operators want proof that their robots work,
  and NOTES.md's rule 6 puts the robot that removed the least dust first.
- It gave: Good first, as the worst, with 95.79%, and Dead with 98.85%. Just 2 of Dead's 103 passes are "cleaned", and
  none fails. README.md warns that noise can give a recovery, but not that it can make a whole score.
- With the seeds 1 to 20, Dead scored 81% to 100% in six farms, and had no score in the rest.
- A month's report does it too. A nightly robot on three rows did nothing all December, at 0.1 points a day and 1% of
  noise. With `--from 2026-12-01` it scored 75.30%, with 3 of 93 passes "cleaned" and no failure.

### For the owner to decide
README.md or NOTES.md gives the rule behind each of these. I tried them, and they could hurt.
- **A robot that makes panels dirtier is never exposed.** One that added half as much dust again at each pass, as from
  85% to 78%, was "unclear" each time, so it has no score. In a farm of two rows, those drops also counted as
  storms, and excused a dead robot on the other row on the same nights.
- **A nightly worn brush, with no rating, looks perfect.** It removed a tenth of the dust each night, at 0.5 points a
  day. Every judged pass was "already clean", and the loss was 136 kWh of a real 1,380.
- **A robot can be credited for the end of a logged storm,** though rule 9 says that none is credited for one. After a
  logged storm lowered one day by 10%, a dead robot got "cleaned" and a 9-point recovery. Its score stayed 0.
- **`--clean-row` cancels the dust that the clean row gets between its washes,** though README.md says that a storm's
  dust still counts. With a logged storm of three days, a row that's cleaned nightly lost 124 kWh, and showed 0.0.
- **An unlogged 10% fault on the clean row** gave a dead robot a 10-point recovery, and a score of 11.56%.
- **A 4% seasonal dip,** with no clean row or hand washes, failed 211 of a perfect robot's 365 passes. It scored 1.39%.
- **An unlogged storm of three days** failed four of a perfect nightly robot's passes on two rows. It scored 33.33%.
- **One poor hand wash overrides a right rating.** The loss was 476 kWh of a real 1,641, and five of a dead robot's
  eight passes were "already clean".
- **A dead robot that follows a worn one** got the worn one's 24.99%.
- **A rating in watts** makes all of its row's days odd. The row is listed last with 0.0 kWh lost, and the exit code is 0.
- **Dew in a daily rain gauge,** at 0.4 mm a day for 20 days, adds up to washing rain. It left three of a dead robot's
  weekly passes unmeasured.

### The script
```python
import datetime, math, os, random

# One 50 kW row, A, with no rain. `robot(day)` names who passes at 22:00. Only Good cleans.
def farm(name, days, dust_per_day, robot, is_blank=lambda day, hour: False, noise=0):
    readings = ["time,row,energy_kwh,sunlight_w_m2,panel_temp_c,limited"]
    robots, dust, draw = ["time,robot,row"], 0, random.Random(2)
    for day in range(days):
        date = datetime.date(2026, 1, 1) + datetime.timedelta(day)
        kw = 50 * (1 - dust / 100) * (1 + draw.gauss(0, noise / 100))
        for hour in range(6, 18):
            sun = round(1000 * math.sin((hour - 5.5) / 12 * math.pi))
            low_sun = {6: .85, 7: .94, 8: .97, 15: .97, 16: .94, 17: .85}.get(hour, 1)
            kwh = "" if is_blank(day, hour) else f"{kw * low_sun * sun / 1000:.3f}"
            readings.append(f"{date} {hour:02}:00,A,{kwh},{sun},25,false")
        if robot(day): robots.append(f"{date} 22:00,{robot(day)},A")
        dust = 0 if robot(day) == "Good" else dust + dust_per_day
    os.mkdir(name)
    for file, lines in dict(readings=readings, robots=robots, rain=["time,rain_mm"]).items():
        open(f"{name}/{file}.csv", "w").write("\n".join(lines) + "\n")

farm("holes", 60, 0, lambda d: "Good", lambda d, h: 20 <= d < 30 and 9 <= h <= 14)
farm("morning", 29, .3, lambda d: "Good" if d % 14 == 13 else "", lambda d, h: d == 28 and h >= 9)
farm("dead", 120, .25, lambda d: "Good" if d % 7 == 6 else "Dead", noise=.5)
```
