# Dust and Cleaning Sawtooth

`sawtooth` tells a solar farm's operators whether their cleaning robots are working. You give it
each row's hourly readings, the robots' log and the rain records. It works out how dusty each row was
on each day, judges every pass that a robot made, and ranks the robots, worst first.

It draws the findings as an SVG chart, or prints them as CSV. A row's performance declines slowly
under dust, and recovers suddenly when it's cleaned, so its chart looks like the teeth of a saw.

## Try it

These commands build the program, save a made-up farm in a new folder, and rank that farm's robots.

    stet release -o out/sawtooth
    out/sawtooth sample demo
    out/sawtooth list robots demo

The last one prints this table.

    robot,dust_removed_percent,passes,cleaned,weak,no_effect,already_clean
    Oryx,20.09,26,10,0,12,2
    Gazelle,25.04,11,0,7,0,2
    Ibex,94.07,30,13,0,0,15
    Falcon,98.75,24,21,0,0,0

The second column is the robot's score, which is the share of the dust that it removed. The last four
count its passes by their verdicts, and leave out those that couldn't be judged.
- Oryx is the worst. Ten of its 26 passes cleaned their row, but twelve had no effect on dirty panels.
  `list passes demo` shows that those are all from 31 March on, so it has broken down.
- Gazelle's passes are weak. It removes only a quarter of the dust, as a worn brush would.
- Ibex and Falcon work. Half of Ibex's passes found the panels already clean, which isn't a failure.

This command draws the chart. Without `-o`, it prints the SVG.

    out/sawtooth chart demo -o chart.svg

Open the file in a browser. Its heading says that dust took 9,644 kWh, and that 19 of 91 robot passes
clearly failed. The ranking comes next, and then a plot for each row, with the greatest loss first.
Each dot is one day's performance, where 100% is what the row makes when it's clean. The lines are
the declines, and the shading above them is the energy lost to dust. The marks under a plot are the
passes. Point at a pass, a recovery or a hand wash to see its numbers.

## Verdicts and scores

A **recovery** is a sudden rise in a row's performance. Each is credited to exactly one cause: a
robot, rain or unknown. A pass is judged by the measured days on each side of it, and gets one
**verdict**. Panels count as clean if dust takes no more than 2% of their output, which
`--clean-within` can change. "Clearly" means by more than the noise in the readings could explain.

| A pass is | when |
|-|-|
| **no effect** (a failure) | the panels were clearly dirty before and after it, with no recovery |
| **weak** (a failure) | they recovered, but by clearly less than half of the dust, and stayed dirty |
| cleaned | it brought any other recovery that's credited to its robot |
| already clean | the panels were clean, and no recovery is credited to it |
| rained | it rained between the same two measurements |
| unmeasured | there's no measured day close by on both sides |
| unclear | noise, a dust storm, a hand wash or another robot hides what it did |

A robot's **score** is the share of the dust that it met which it removed, in its cleaned, weak and
no-effect passes, apart from those on a storm's night.

Noise can make a few passes look "cleaned". So a robot only has a score if a tenth of its passes in
the report count in it, or if one that counts met clearly dirty panels. In `list passes`, that's a
pass whose `before_percent`, `margin` and `--clean-within` add up to less than 100. Any other robot
comes last, and the chart says why. A robot with a failed pass always has a score.

Read [Limits](#limits) before you act on a verdict or a score.

## Your records

Put these CSV files in one folder. Times are local, with no offset. Lines may be in any order, and
other columns are ignored.

`readings.csv` has a line for each row and hour. The time is the hour's start, the sunlight is its
mean on the plane of the panels, and `limited` says whether output was deliberately held back.
Leave a missing number blank.

    time,row,energy_kwh,sunlight_w_m2,panel_temp_c,limited
    2026-03-01 09:00,A1,37.9,809,48.2,false

`robots.csv` has a line for each pass. Lines with the same time, robot and row are one pass, so
exports may overlap.

    time,robot,row
    2026-03-01 22:00,Falcon,A1

`rain.csv` has a line for each hour, or each whole day, of rain. It may have only its header.

    time,rain_mm
    2026-03-19 03:00,9.5
    2026-04-02,1.2

`ratings.csv` is optional. It gives what a row really makes when it's clean, at 1,000 W/m² and
25 °C. Use a measured figure, since a nameplate's is higher, and the difference would look like dust.

    row,clean_kw
    A1,52.0

`diary.csv` is optional too. It has a line for each hand wash, storm or fault that you know of. A
blank row means every row. Lines may overlap, and a repeat counts once.

    time,until,row,event
    2026-03-08 20:00,,A1,wash
    2026-03-14,2026-03-16,,storm
    2026-03-20,,B2,fault

- **A wash** is a hand wash that left the row really clean, and it has no `until`. It splits its day
  as a pass does, or leaves that day unmeasured if it has only a date. No robot is credited or blamed
  for it. A recovery across it is `rain` if it rained, and otherwise `unknown`, which the chart shows
  as a hand wash.
- **A storm** covers whole dates, from `time` to `until`, or one date if `until` is blank. No pass
  fails, or counts in a score, if part of the storm falls between its two measurements. The storm's
  dust still counts as loss.
- **A fault** covers whole dates too, but a blank `until` means that it's not yet repaired. Its row's
  readings on those dates count as blank, so they're never dust loss.

## Commands and options

`chart FOLDER` draws the records in a folder. `list TOPIC FOLDER` prints the numbers behind the chart,
where the topic is `robots`, `rows`, `days`, `declines`, `recoveries`, `passes` or `washes`. Both take
these options, apart from `--worst`, which is only for the chart.

| Option | Default | Meaning |
|-|-|-|
| `--clean-within PERCENT` | 2 | Panels that lose no more than this are clean |
| `--clean-row NAME` | | A row that's washed every day, to compare the others with |
| `--from DATE`, `--to DATE` | all | Report on just these dates, both included |
| `--heat-loss PERCENT` | 0.35 | The output that the panels lose for each °C |
| `--min-rain MM` | 1 | The least rain that can wash panels |
| `--worst N` | all | Draw only the rows that lost the most |

The exit code is 1 for a bad record, and 2 for a bad option or a file that can't be read or written.
A year of 1,000 rows takes about 10 seconds and 1 GB of memory, however long its readings are blank or
in a fault.

### One month's report

Give `chart` or `list` the month's first and last dates. Either option may be left out, and either
date may lie beyond the readings.

    out/sawtooth chart demo --from 2026-04-01 --to 2026-04-30 -o april.svg
    out/sawtooth list robots demo --from 2026-04-01 --to 2026-04-30

The report then has only those dates' days, passes, hand washes and recoveries, and a decline is cut
to its measured days among them. Every row is listed, in order of its loss on those dates. Robots are
ranked by their passes on those dates, and one that made none isn't listed. A date that isn't real, a
`--from` after `--to` and a range with no reading are refused with exit code 2.

**Leave the other months in the files.** The whole record still gives the clean reference, the fitted
lines and the verdicts, so a month that starts dirty shows its dust, and the months' losses add up to
the year's. It also takes about as long, and a bad record is refused whatever its date. `clean_kw` in
`list rows` is the same for every range.

A pass belongs to the date of its own time, and a recovery to the date when it's first seen. So a pass
on the evening of 30 April is in April's report, and its recovery is in May's.

## How dust is measured

A day's performance is what the row made, corrected for sunlight and heat, as a percentage of its
**clean reference**, which is what it makes when it's clean. Straight declines are fitted through the
days, and the lost energy is read from those lines. A **cleaning** is any pass, hand wash or rain of
at least `--min-rain`, whether or not it removed any dust.

### The clean reference

A row's reference is the first of these three that it has.

**Levels come from hand washes.** A wash's level is the row's kW on the first measured day after it,
fitted from the following week so that no single high or low day sets it. That takes three measured
days in the week, the first within 72 hours, and no logged storm from the wash to the third. The
reference runs straight from one level's day to the next, and is constant before the first and after
the last. `list rows` gives the last level as `clean_kw`. `list washes` gives each one, and in
`before_percent`, how much dust the robots had left.

**A rating comes from `ratings.csv`.**

**An estimate comes from the row's own days.** The row is taken to be clean at its best after a
cleaning. A pass or rain only counts for this if it brought a recovery, or if the row was flat. So a
dead robot's passes over a declining row don't lower the reference, and a row that nightly passes hold
flat keeps its reference, even if one week in a hundred days reads too high, or the robot takes months
off.

A row is **flat** where it stays at its usual best for 14 measured days or more, from one step to the
next, and doesn't clearly fall by one percentage point in all that time. Its usual best is its best
apart from the top tenth of its days. Anywhere else, it counts as declining. So a short high spell is
taken for a bad sensor on a flat row, and for clean panels on a declining one. A single day that
stands out above all the others, by more than three times their noise, never sets the reference,
however short the record.

### A clean row

If one row is washed every day, name it with `--clean-row`. That cancels what all rows share, such as
the seasons or a drifting sensor, before any level is fitted. **If you rate any row, rate the clean
row too,** or it's refused with exit code 2. So is a clean row with no day within 20% to 125% of its
rating, or of its median if it has none.

### Part days

Panels do worse in low sun, and mornings can differ from afternoons, so part of a day could look
dustier or cleaner than all of it. A day is a part day if some of its hours were limited, if some are
missing, or if a cleaning splits it, so that it's measured on its sunnier side. An hour is missing if
it's blank, reads 0 or has no line, when the days before or after had sun in it.

Each hour that a part day has is scaled by how that hour compares with its whole day on the row's
nearest fuller days, before and after. The clean row's days are scaled too. With no other day to
compare with, a day is measured as it is.

If no day is whole, as when a robot passes every noon, the usual difference between a day's two sides
is put down to the sun, and not to the pass. The row then reads as the mean of both sides. So passes
over clean panels don't fail, and a dead robot's do once the row is dusty.

## Limits

The program only sees output, so whatever lowers that for weeks looks like dust. These are the known
ways in which it can mislead you.

### Mistakes in the records
- A row that's spelled differently in the robot log is taken for another row, which leaves its passes
  unmeasured. A rating in watts makes its row's days odd, so they're left out and it shows no loss.
  The exit code is 0 for both.
- Dew in a daily rain gauge can add up to washing rain, and then the passes near it aren't judged.
- A `diary.csv` that's a broken link is taken for no diary, with no warning.

### Seasons, faults and storms that aren't logged
- **A seasonal dip with no clean row or logged washes, or a lasting fault that isn't logged, can make
  passes over clean panels look like failures.** `--clean-row` cancels the first, but not one row's
  broken string.
- An unlogged fault on the day before a pass looks like dust that the pass removed, and can give a
  dead robot a high score.
- A dust storm that isn't in the diary is only known by the rows that it makes drop. If every row was
  cleaned that night and none drops, its dust is blamed on the robots. A storm of several days is
  blamed on a nightly robot too, from its second night.

### Scores
- A good robot that keeps its rows clean every night may have no score, just like a dead one on rows
  that something else keeps clean.
- Noise can't always be told from cleaning. One false recovery can give a dead robot a high score, if
  it has ten passes or fewer in the report, or if noise also made the panels look clearly dirty.
- A robot that adds dust is "unclear", and gets no score.
- Two robots that share a weak recovery are each scored with all of it, so a dead robot that follows
  a worn one gets the worn one's score.
- The chart's ranking shortens long names, so two of them can look alike. Point at one to see it all.

### An estimated reference
A rating avoids all of these.
- If a row never got clean, its loss is understated.
- A dirty row that falls by less than a point looks just like a clean, flat one. Its dust stays
  hidden, unless it's seen cleaner on over a tenth of its days. With 1% of daily noise, it takes a
  fall of about 2 points in a month to show it.
- On a clean row that drifts down by more than that, a week that reads too high can become the
  reference, just as it can with an empty robot log. Passes over clean panels then look like failures.
  That includes a row that's cleaned well every week, if the record is under about three months.
- If a row was clean only once, and a worn brush then kept it dirty, that one peak can be passed over
  as a bad sensor, which understates the loss. At 0.6 points of dust a day, with a quarter removed
  every 14 days, it showed 791 kWh of 1,475.
- A spike that's too small to stand out can lift the reference. One of 3%, in a week with 1% of noise,
  lifts it by about a point.

### Hand washes
The diary is trusted, so what's wrong in it, or missing from it, changes the answers.
- A poor wash gives a level that's too low, and the dust that it left is taken for clean panels. From
  the level before to the level after, the loss is understated, a bad pass can be "already clean", and
  a good one can show over 100%.
- An unlogged storm or fault just after a wash does the same, if it lowers most of that week. A deep
  one can make the row's healthy days odd, at over 125%. One that only lowers the week's later days
  can instead tilt the level up, which overstates the loss and can fail passes over clean panels. Log
  it, and the level is fitted without those days, or not at all.
- Too few washes miss what the seasons do between levels, before the first and after the last. Where
  the season falls below the line, that looks like dust, and passes over clean panels can fail. Where
  it rises above, it hides dust. One level is a constant reference, which replaces even a good rating.
- A level carries its week's noise, which is about three quarters of one day's.

### The clean row
- While the clean row is unmeasured, as in a logged fault, those days are left out of every row. The
  other rows' loss can then go uncounted.
- `--clean-row` also cancels a storm's dust that falls on that row. So a storm on the clean row alone
  makes every other row look cleaner, unless you log a fault on that row too.
- If its daily washes are logged with only their dates, the clean row has no measured day, and is
  refused. Give their times.
- If its rating is wrong, but not by enough to be refused, that isn't noticed, and shifts every rated
  row's performance.

### Part days
- Each hour is taken to do as well as it did on the fuller days. If it does better or worse, the
  difference looks like dust or like cleaner panels, and can fail a pass over clean ones. That can
  happen under a very different sky, when part days last for months at the start or the end of the
  records, or if there are only a day or two to compare with, and they had a shadow.
- A row that's limited or blank every midday is still judged, but against a rating or a clean row, its
  low sun counts as dust.
- If no day is whole, what a robot removes every day can't be seen. It gets no credit for that, and if
  so much falls each night that the mean is dirty, at about twice `--clean-within`, its good passes
  can fail. A few days with no pass by day give it whole ones to compare with.
- A day with a pass in it is counted at its sunnier side's dust. So if passes come near noon, a row's
  loss is off by up to half a day's dust, or 0.3 points at 0.6 a day. Even passes that do nothing can
  put it off by three hours' dust, since such a day is dated by its side.

## What's proved, and what's tested

The compiler proves some rules for every input on which the program gives an answer. Those proofs show
that the findings follow from the program's measurements. **They don't show that the measurements are
right,** which is only tested. So "clean", "dust" and "recovery" below mean as measured, and
[Limits](#limits) says when those can be wrong. To check it all, run `stet prove --thorough` and then
`stet test --thorough --scripts`.

These rules are proved.
- **Limited hours.** An hour that's marked as limited never counts as loss, and its numbers aren't used
  to measure its day.
- **Lost energy.** A day's loss, and a row's, is the sum over its producing hours that weren't limited.
  A day that no decline covers adds nothing. The loss is never negative, or more than clean panels
  would have made.
- **Repeats.** No row has the same pass twice, and removing the repeats loses no pass.
- **Evidence.** A recovery, or a verdict other than "unmeasured", rests on two neighboring measured
  days of its own row, and on just the passes, washing rain and hand washes logged between them.
  Washing rain is the logged rain whose shower was big enough.
- **Recoveries.** Each one that's listed is a step up of at least a point, and at least its margin, and
  has one cause. That's rain if washing rain fell. Otherwise it's a robot if that robot alone passed,
  with no hand wash, between measurements at most 72 hours apart. Any other is unknown. None is listed
  twice, if the measured days are in order.
- **Verdicts.** Each pass in the range gets one verdict, the only one that its evidence allows.
  - It's "unmeasured" only if it lacks a measured day on one side, or those are over 72 hours apart.
  - It's "cleaned" only if it brought a recovery that's credited to its own robot. That recovery is
    listed, if it's first seen in the range.
  - It never fails if the panels measured clean before or after it, if it won back half of the dust,
    or if there was washing rain, a hand wash or a known storm between its measurements.
  - Otherwise, a measured pass that changes nothing on plainly dirty panels is always "no effect".
- **Ranking.** Each robot that made a pass in the range is listed once, with just its own passes. Its
  score is the dust that its cleaned, weak and no-effect passes removed, over the dust that they met,
  leaving out known storms' nights. It has a score just when those are a tenth of its passes, or one of
  them met clearly dirty panels. Every robot with a failed pass has one. The lowest score comes first,
  and robots with none come last.
- **Hand washes.** Between the two measurements around one, no recovery is a robot's, and no pass is
  cleaned, weak or no effect. The days that are chosen for its level are just those in the next week
  and before any logged storm. There have to be three, the first within 72 hours.
- **Logged storms.** If part of one falls between two measurements, no pass between them fails or counts
  in a score. A robot can still be credited with a recovery there.
- **Logged faults.** No hour in one counts as loss.
- **The range.** No pass outside it counts in a score, and no hour outside it in the lost energy. Every
  pass and hand wash inside it is reported, and no pass, hand wash or recovery from outside. Every row
  is still there.
- **The clean row.** With `--clean-row`, if any row has a rating, there are no findings unless the
  clean row has one too.

These jobs are only tested.
- **The options and the files** are read rightly. That includes giving each line to its row, reading a
  blank number as no output, reading two spellings of a time alike, and counting a repeat in the diary
  once.
- **The days** are measured, and kept in order. That includes splitting a day at a cleaning, what
  `--clean-row` cancels, and that a limit, missing hours or a split don't move a day's performance.
- **The clean reference** is found, with the levels and the line between them. That includes that passes
  which do nothing hide no dust, and that a single high day never sets it.
- **The declines** are fitted, with their steps and their margins. That includes that a hand wash or a
  storm gives no robot a recovery on another night, and that a robot's nights off don't turn noise into
  findings.
- **Unlogged storms** are found, a shower's millimeters are added up, and one hour's loss follows its
  formula.
- **The range** cuts the declines, chooses which odd days and limited hours are counted, and changes no
  reference or verdict.
- **The tables and the picture** show the findings. That includes the order of the rows, ties between
  robots, and the reason that the chart gives for no score.
- **Memory** stays about the same through long stretches with no measured day.

The tests hold each row's loss, verdicts and recoveries against generated farms whose real dust is
known, with robots that work, are worn or are dead, and that pass by night or by day. They also try
the sample with up to 1% of noise, generated rows whose passes or rain do nothing, storms with holes
in the records, seasons that a clean row cancels, limits, missing hours and washes by day on rows that
do worse at some hours, noisy years with 7 to 320 nights off, years with a seasonal dip and a diary of
washes, a storm and a fault, and that two ranges which meet share out the whole record's findings. No
real farm's records have been tried. The ranges of the numbers are checked as they're read.

## Reading the code

Start at `audit` in src/audit.stet, which calls each stage in turn. What's claimed of a row's findings
is in src/specs/. A module's tests are beside it, and src/command/ tests the whole command, with a file
for each feature. NOTES.md has the rules that must always hold, and the finer ones that this page
leaves out.
