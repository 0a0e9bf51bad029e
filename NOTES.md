# Notes

## Open questions
None.

## Rules that must always hold
1. Hours when output was deliberately limited never count as dust loss.
2. Each recovery is credited to exactly one cause: a robot, rain or unknown.
3. A pass over panels that were already clean is never marked as a failure.
4. No robot is credited for a row that it didn't pass over, or for what rain may have done.
5. No robot is blamed without measurements from just before and just after its pass.
6. Every logged pass gets one verdict, whatever the range. Every robot with a failed pass has a score, and of the robots with a score, the one that removed the least dust is ranked first.
7. Passes that do nothing while dust builds up never hide that dust, or the energy that it took.
8. Repeating a line of the robot log, or of the diary, changes no answer.
9. No robot is credited or blamed for a logged hand wash or fault. A robot can be credited with a recovery on a logged storm's night, but that pass never fails or counts in its score.
10. A logged fault never counts as dust loss, and missing hours never look like dust if other days have those hours.
11. No pass outside the range counts in a robot's score, and no hour outside it counts in the lost energy.

## Other rules
- A day is measured from its hours with at least 200 W/m², and needs two. An hour that's more than 5% from the day's median is left out.
- An hour that's blank, 0 or has no line is missing if it was bright on any of the five measured days that last read it, or that next read it. Otherwise it's night. An hour that's only dim, under a cloud, isn't missing.
- A day with no limit is fuller than one that has one. Otherwise the fuller day has fewer hours that are missing or on the far side of a wash. A limit only counts for this if it's on an hour that's bright on some day with no limit.
- A part day's hours are scaled as README.md says, and then the 5% rule applies. Between two fuller days, an hour's share follows a straight line. The share at such a day is the median of the five nearest to it, or the higher of two middle ones. A share under 20% is a fault, and is ignored.
- On a part day, an hour that no fuller day was measured in is left out, unless they all are like that. It's then compared with all the days with no limit, each pieced together from both sides of its washes, and from the nearest day that has each missing hour. A row's only measured day is measured as it is.
- A day with a pass, a hand wash or rain in it is measured on the sunnier side of that, going by the hours that weren't limited. So a limit or missing hours can change which side is measured. Rain or a hand wash with only a date leaves its whole day unmeasured.
- Only the readings say which hours were limited. A limit that isn't marked, and that lasts for most of a day, can look like dust.
- An hour with less than 1 Wh is night or an outage, and isn't dust loss.
- A day is odd, and left out, if it's outside 20% to 125% of the reference, or is a lone spike or dip that no wash explains.
- An estimated reference passes over the top tenth of a row's peaks. A peak is the start of a decline, or the day after a wash while the row is level. If seven days running of a level stretch follow a wash, each of its days is a peak. Of the declines in a row that each start below the middle of the last, as after storms, only the first has a peak. The reference is never above the row's best day.
- Without a rating, a short high spell is a bad sensor on a level row, and clean panels on a declining one.
- With five peaks or more, a row's only clean peak may be passed over when weak passes follow it.
- A single high day never sets the reference, however short the record. A row's best day is high if it's above what its other days support by more than three times their noise, and by more than 0.3 points. They support the second best day, or the next two days plus the dust that fell since.
- A level stretch is at the row's usual best unless it starts clearly a point or more below it.
- With `--clean-row`, a day on which that row wasn't measured, or was outside 20% to 125% of its rating or its median, is left out of every row's fit. A clean row with no other day is refused, with exit 2.
- A recovery is a step up of at least one point and two standard errors. "Clearly", in a verdict or in the rule for a level row, also means by two standard errors.
- A row's noise is told from its day-to-day changes with no wash, and from those whose wash came just after another, if there are eight of those. With fewer than eight that have no wash, it's told from all of them.
- Rain gets a recovery that it shares with a robot. If two different robots passed, the cause is unknown.
- A recovery between measurements that are more than 72 hours apart is never a robot's.
- Rain washes if the records within 12 hours of it add up to `--min-rain`. A record with only a date is within 12 hours of the dates on both sides. Lighter rain is ignored.
- An unlogged dust storm is only known by its drop: a sudden one in at least a fifth of the rows whose measurements around that night are at most 72 hours apart. A drop across missed days counts for each of their nights. No pass fails on that night, or on one when its own row dropped.
- Passes between the same two measurements share a verdict, and each is scored with the whole gain. So two robots that share a weak recovery are each scored with all of it.
- A one-day dip that ends with a pass looks like dust that the pass removed, even if it was a fault.
- Lost energy is the fitted dust times what clean panels would have made in each producing hour, by one decline for the whole day. With `--clean-row`, what they would have made rises and falls with that row, on the days when it was measured. An hour with a blank number, or a day that no decline covers, isn't counted.
- A day with a pass in it is counted at its sunnier side's dust.
- Ties between robots go by more failures, and then by name.
- A row that's only in the robot log is shown as unmeasured. A pass outside the readings' dates is counted, but not drawn.
- Two passes whose times differ only in their seconds are two passes, though the lists show times to the minute.
- Two readings for one row and hour are refused, and so are two rain records for one time.
- `sample` only writes to an empty folder, and `chart` never saves as one of the records, even one that doesn't exist yet.

## The diary
- A line with a blank row is for every row, even one that's only in the robot log. A file with no text at all is an empty diary.
- An `until` is only compared with its `time` by date, since clock times are ignored. They still have to be real times.
- A fault's readings count as blank, so an hour that's marked as limited is still limited.
- A storm belongs only to its own row, even if that's the clean row.
- A logged storm's night is any time between two measurements of its row that has part of the storm's dates. No pass fails then, or counts in a score, but one can still be "cleaned".
- A step at a hand wash, or on a logged storm's night, needs almost no evidence, so a decline often ends there.
- A recovery across a hand wash is rain's if it rained, and otherwise unknown. A pass between the same two measurements is rained, unmeasured, already clean or unclear.
- A hand wash's level is fitted to the days that were measured wholly within 168 hours after it, up to the first logged storm. It needs three, the first within 72 hours. With only a date, those hours run from the end of that date.
- A level is the start of a line that's fitted by medians, and is never below the second lowest of its days. The line starts again after that week's rain and hand washes, or after those and its passes, if that fits clearly better. A logged storm ends the days, but an unlogged one doesn't.
- A row's levels replace its rating or its estimated reference, which then runs straight from one level's date to the next. If two washes have the same first day, the later one's level counts.
- The clean row's share is still of its rating or its median, and it still needs a rating if another row has one. Levels are fitted after that share is canceled.
- The chart's key only explains the diary's marks if the diary has a line. A wash outside the readings' dates is listed, and may give a level, but isn't drawn. A recovery across both rain and a hand wash is drawn as rain's, and its tooltip names both.
- A wash with only a date, and one with a time on that date, are two washes.
- A wash's `before_percent` is read at the first pass or wash between the same two measurements, and at noon for a wash with only a date.

## A range of dates
- The whole record is still measured, fitted and judged. The range only chooses what's reported, so it changes no reference, line, verdict or cause. For a row with hand washes, `clean_kw` is the last level of the whole record, even if that came after `--to`.
- So a pass on the range's last night is judged by the next day, though its recovery isn't listed. A recovery on the first day is listed, though its pass isn't. Two passes in one night still share their verdict and gain if only one is in the range.
- An unmeasured day at an end of the range still has its loss, and its shading, if a decline of the whole record covers it. So the losses of two ranges that meet add up to the loss of both.
- Any line of readings.csv is a reading, for the refusal and for the chart's dates, even if it's blank, limited or in a fault. One row's is enough.
- A bad date, or a `--from` after `--to`, is refused before the records are read. A bad record is refused before a range with no reading.
- A recovery from a day before the range rises from the chart's left edge. A plot is only as deep as what's drawn in it.
- A storm's or a fault's tooltip gives its whole dates. The key explains the diary's marks even if all its lines are outside the range.
