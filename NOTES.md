# Notes

## Open questions
None.

## Rules that must always hold
1. Hours when output was deliberately limited never count as dust loss.
2. Each recovery is credited to exactly one cause: a robot, rain or unknown.
3. A pass over panels that were already clean is never marked as a failure.
4. No robot is credited for a row that it didn't pass over, or for what rain may have done.
5. No robot is blamed without measurements from just before and just after its pass.
6. Every logged pass gets one verdict, whatever the range. Every robot with a failed pass has a score, and of the robots with a score, the one that removed the least dust is ranked first.
7. Passes that do nothing while dust builds up never hide that dust, or the energy that it took.
8. Repeating a line of the robot log, or of the diary, changes no answer.
9. No robot is credited or blamed for a logged hand wash or fault. A robot can be credited with a recovery on a logged storm's night, but that pass never fails or counts in its score.
10. A logged fault never counts as dust loss, and missing hours never look like dust if other days have those hours.
11. No pass outside the range counts in a robot's score, and no hour outside it counts in the lost energy.

## Other rules
A cleaning, a level and a flat row are as README.md defines them.

### Records
- An hour with less than 1 Wh is night or an outage, and isn't dust loss.
- Only the readings say which hours were limited. A limit that isn't marked, and that lasts for most of a day, can look like dust.
- Two readings for one row and hour are refused, and so are two rain records for one time.
- Two passes whose times differ only in their seconds are two passes, though the lists show times to the minute.
- Rain washes if the records within 12 hours of it add up to `--min-rain`. A record with only a date is within 12 hours of the dates on both sides. Lighter rain is ignored.
- `sample` only writes to an empty folder, and `chart` never saves as one of the records, even one that doesn't exist yet.

### The diary
- A line with a blank row is for every row, even one that's only in the robot log. A file with no text at all is an empty diary.
- An `until` is only compared with its `time` by date, since clock times are ignored. They still have to be real times.
- An hour that's marked as limited is still limited during a fault.
- A storm belongs only to its own row, even if that's the clean row.
- A wash with only a date, and one with a time on that date, are two washes.

### Measuring a day
- A day is measured from its hours with at least 200 W/m², and needs two. An hour that's more than 5% from the day's median is left out, after any scaling for a part day.
- A split day's sunnier side goes by the hours that weren't limited, so a limit or missing hours can change which side is measured. Washing rain with only a date leaves its whole day unmeasured.
- An hour is only missing if it was bright on any of the five measured days that last read it, or that next read it. Otherwise it's night. An hour that's only dim, under a cloud, isn't missing.
- A day with no limit is fuller than one that has one. Otherwise the fuller day has fewer hours that are missing or on the far side of a cleaning. A limit only counts for this if it's on an hour that's bright on some day with no limit.
- Between two fuller days, an hour's share follows a straight line. The share at such a day is the median of the five nearest to it, or the higher of two middle ones. A share under 20% is a fault, and is ignored.
- On a part day, an hour that no fuller day was measured in is left out, unless they all are like that. It's then compared with all the days with no limit, each pieced together from both sides of its cleanings, and from the nearest day that has each missing hour. A row's only measured day is measured as it is.
- A day is odd, and left out, if it's outside 20% to 125% of the reference, or is a lone spike or dip that no cleaning explains.
- The clean row's share is of its rating or its median, even if it has levels. A day on which that's outside 20% to 125% is left out of every row's fit.

### The reference
- A level is fitted to the days that were measured wholly within 168 hours after its wash, up to the first logged storm. If the wash has only a date, those hours and the 72 to the first day run from the end of that date.
- A level is the start of a line that's fitted by medians, and is never below the second lowest of its days. The line starts again after that week's rain and hand washes, or after those and its passes, if that fits clearly better.
- If two washes have the same first day, the later one's level counts.
- An estimate passes over the top tenth of a row's peaks, which is at least one if there are five, and is never above the row's best day. A peak is the start of a decline, or the day after a cleaning while the row is flat. If seven days running of a flat stretch follow a cleaning, each of its days is a peak. Of the declines in a row that each start below the middle of the last, as after storms, only the first has a peak.
- A flat stretch is at the row's usual best unless it starts clearly a point or more below it.
- A row's best day only stands out if it's above what its other days support by more than 0.3 points, as well as by three times their noise. They support the second best day, or the next two days plus the dust that fell since.

### Recoveries, verdicts and loss
- A recovery's margin is two standard errors, and that's what "clearly" means in a verdict or in the rule for a flat row.
- A row's noise is told from its day-to-day changes with no cleaning, and from those whose cleaning came just after another, if there are eight of those. With fewer than eight that have no cleaning, it's told from all of them.
- A step at a hand wash, or on a logged storm's night, needs almost no evidence, so a decline often ends there.
- An unlogged dust storm is a sudden drop in at least a fifth of the rows whose measurements around that night are at most 72 hours apart. A drop across missed days counts for each of their nights. No pass fails on a night when its own row dropped, even if that was no storm.
- Passes between the same two measurements share a verdict, and each is scored with the whole gain, even if only one is in the range.
- Ties between robots go by more failures, and then by name.
- A wash's `before_percent` is read at the first pass or hand wash between the same two measurements, and at noon for a wash with only a date.
- Lost energy is the fitted dust times what clean panels would have made in each producing hour, by one decline for the whole day. With `--clean-row`, what they would have made rises and falls with that row, on the days when it was measured.

### A range of dates
- An unmeasured day at an end of the range still has its loss, and its shading, if a decline of the whole record covers it.
- Any line of readings.csv is a reading, for the refusal and for the chart's dates, even if it's blank, limited or in a fault. One row's is enough.
- A bad date, or a `--from` after `--to`, is refused before the records are read. A bad record is refused before a range with no reading.

### The chart
- A pass outside the readings' dates is counted, and a wash there is listed and may give a level, but neither is drawn. A row that's only in the robot log is shown as unmeasured.
- A recovery across both rain and a hand wash is drawn as rain's, and its tooltip names both.
- A recovery from a day before the range rises from the chart's left edge. A plot is only as deep as what's drawn in it.
- A storm's or a fault's tooltip gives its whole dates, whatever the range.
- The key explains the diary's marks just if the diary has a line, even if all its lines are outside the range.
