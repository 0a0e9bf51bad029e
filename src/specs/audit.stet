// What the claims in audit.stet say of each row's findings. None of this is built into the program.
part of audit

// Each logged pass in the range has one verdict, which rests on all of this row's own measurements
// and logs.
spec fn RowAudit.judges_by(self, log: CleaningLog, tolerance: Tolerance, range: DateRange) -> Bool {
  points = @performance.sawtooth.points
  reported = log.passes.filter(pass => range.covers(pass.at))
  @passes.map(judged => judged.pass) == reported and every judged in @passes {
    if judged.gap is some(gap) {
      gap.is_measured_by(points)
        and gap.matches_logs(log)
        and gap.during.start <= judged.pass.at <= gap.during.end
        and judged.verdict.follows_from(gap, tolerance)
    } else {
      judged.verdict is :unmeasured and not any next in 1..points.size {
        points[next - 1].measured.end <= judged.pass.at <= points[next].measured.start
      }
    }
  }
}

// So does each recovery, which is listed once, and its cause.
spec fn RowAudit.credits_by(self, log: CleaningLog) -> Bool {
  points = @performance.sawtooth.points
  gaps.are_in_order(@recoveries.map(recovery => recovery.gap), points)
    and every recovery in @recoveries {
      recovery.gap.is_step
        and recovery.gap.after >= recovery.gap.before + max(1, recovery.gap.margin)
        and recovery.gap.is_measured_by(points)
        and recovery.gap.matches_logs(log)
        and recovery.cause.follows_from(recovery.gap)
    }
}

// No robot is credited for a row that it didn't pass over at that time, or for what rain may have
// done. None is praised for another's work. Its recovery is listed, if it's first seen in the
// range.
spec fn RowAudit.is_fair(self, log: CleaningLog, range: DateRange) -> Bool {
  (every recovery in @recoveries {
    if recovery.cause is :robot(name) {
      log.passes.any(
        pass => pass.robot == name
          and recovery.gap.during.start <= pass.at <= recovery.gap.during.end
      )
        and log.rain.all(
          fall => fall.end <= recovery.gap.during.start or recovery.gap.during.end <= fall.start
        )
    }
  })
    and every judged in @passes {
      if judged.verdict is :cleaned {
        judged.gap is some(gap)
          and gap.is_recovery()
          and Cause.robot(judged.pass.robot).follows_from(gap)
          and if range.covers(gap.during.end) {
            any recovery in @recoveries {
              gap == recovery.gap and recovery.cause is :robot(name) and name == judged.pass.robot
            }
          }
      }
    }
}

// No pass fails, or counts in a score, if part of a logged storm fell between its measurements.
spec fn RowAudit.excuses(self, logged: [Period]) -> Bool {
  every judged in @passes {
    if judged.gap is some(gap)
        and logged.any(storm => storm.start < gap.during.end and gap.during.start < storm.end) {
      gap.has_storm and not judged.verdict.is_failure
    }
  }
}

// No robot gets a recovery, praise or blame from the two measurements around a hand wash.
spec fn RowAudit.sets_aside(self, hand_washes: [Period]) -> Bool {
  every wash in hand_washes {
    (every recovery in @recoveries {
      if wash.is_within(recovery.gap.during) { recovery.cause is not :robot(_) }
    })
      and every judged in @passes {
        if judged.gap is some(gap) and wash.is_within(gap.during) {
          judged.verdict is not :cleaned | :weak | :no_effect
        }
      }
  }
}

// Just the hand washes in the range are listed, and no pass or recovery from outside it.
spec fn RowAudit.keeps_to(self, range: DateRange, hand_washes: [Period]) -> Bool {
  @hand_washes.map(wash => wash.during) == hand_washes.filter(wash => range.covers(wash.start))
    and (every judged in @passes { range.covers(judged.pass.at) })
    and every recovery in @recoveries { range.covers(recovery.gap.during.end) }
}

spec fn RowAudit.is_true_to(self, row: Row, rain: [Period], settings: Settings) -> Bool {
  // No hour outside the range counts in the lost energy, and each one inside it does.
  hours = row.hours.filter(hour => settings.range.covers(hour.start))

  // This doesn't call `CleaningLog.of`, so that a slip there can't change the claims too.
  log = CleaningLog { passes: row.passes, rain, hand_washes: row.diary.hand_washes }
  @name == row.name
    and @judges_by(log, settings.clean_within, settings.range)
    and @credits_by(log)
    and @is_fair(log, settings.range)
    and @excuses(row.diary.storms)
    and @sets_aside(row.diary.hand_washes)
    and @keeps_to(settings.range, row.diary.hand_washes)
    and @loss.adds_up(hours, @performance, settings.heat_loss)
    and losses.days_add_up(@days, hours, @performance, settings.heat_loss)
}
