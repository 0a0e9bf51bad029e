# Notes

## Open questions
- **How do we learn that output was limited?** SPEC.md lists no such record. Each reading has to say so, in a `limited` column. A limit that isn't marked, and that lasts for most of a day, can look like dust.
- **Who gets a recovery when rain and a robot came together?** Rain does, since the operators want proof of the robots, and that night gives none. If two different robots passed, the cause is unknown.

## Rules that must always hold
1. Hours when output was deliberately limited never count as dust loss.
2. Each recovery is credited to exactly one cause: a robot, rain or unknown.
3. A pass over panels that were already clean is never marked as a failure.
4. No robot is credited for a row that it didn't pass over, or for what rain may have done.
5. No robot is blamed without measurements from just before and just after its pass.
6. Every logged pass gets one verdict, and the robot that removed the least dust is ranked first.
