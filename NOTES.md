# Notes

## Open questions
- **How do we learn that output was limited?** SPEC.md lists no such record. Each reading has to say so, in a `limited` column. A limit that isn't marked, and that lasts for most of a day, can look like dust.
- **Who gets a recovery when rain and a robot came together?** Rain does, since the operators want proof of the robots, and that night gives none. If two different robots passed, the cause is unknown.
- **What is the clean reference?** SPEC.md lists no such record either. It's the row's own best after a wash, unless ratings.csv or `--clean-row` says better. Without a clean row, a seasonal dip of more than `--clean-within` looks like dust, and passes over panels that are really clean can then be marked as failures. A lasting electrical fault does the same, even with one.

## Rules that must always hold
1. Hours when output was deliberately limited never count as dust loss.
2. Each recovery is credited to exactly one cause: a robot, rain or unknown.
3. A pass over panels that were already clean is never marked as a failure.
4. No robot is credited for a row that it didn't pass over, or for what rain may have done.
5. No robot is blamed without measurements from just before and just after its pass.
6. Every logged pass gets one verdict, and the robot that removed the least dust is ranked first.

## Other rules
- A day is measured from its hours with at least 200 W/m², and needs two. An hour that's more than 5% from the day's median is left out.
- A day with a pass or rain in it is measured on the sunnier side of that. Rain with only a date leaves its whole day unmeasured.
- An hour with less than 1 Wh is night or an outage, and isn't dust loss.
- A day is odd, and left out, if it's outside 20% to 125% of the reference, or is a lone spike or dip that no wash explains.
- An estimated reference passes over the top tenth of a row's peaks.
- With `--clean-row`, a day on which that row wasn't measured is left out of every row.
- A recovery is a step up of at least one point and two standard errors. "Clearly", in a verdict, also means by two standard errors.
- A recovery between measurements that are more than 72 hours apart is never a robot's.
- Rain washes if the records within 12 hours of it add up to `--min-rain`. Lighter rain is ignored.
- A dust storm is a sudden drop in at least a fifth of the rows. No pass fails on that night, or on one when its own row dropped.
- Passes between the same two measurements share a verdict.
- Lost energy is the fitted dust times what clean panels would have made in each producing hour. A day that no decline covers isn't counted.
- A robot's score is the dust that it removed over the dust that it met, in its cleaned, weak and no-effect passes. A robot with none of those comes last. Ties go by more failures, and then by name.
- A row that's only in the robot log is shown as unmeasured. A pass outside the readings' dates is counted, but not drawn.
- Two readings for one row and hour are refused, and so are two rain records for one time.
- `sample` only writes to an empty folder, and `chart` never saves over one of the records.
