// Works out everything that the tables and the chart show.
import ./cleaning_log { CleaningLog }
import ./daily { HeatLoss }
import ./drift
import ./farm { Diary, Farm, Fault, Millimeters, Period, Row }
import ./gaps { Gap }
import ./hand_washes { HandWash }
import ./losses { DayLoss, Loss }
import ./performance { Performance }
import ./ranges { DateRange }
import ./ranking { Standing }
import ./recoveries { Cause, Recovery }
import ./showers
import ./storms
import ./teeth { Tooth }
import ./verdicts { JudgedPass, Tolerance }

pub data Settings {
  heat_loss: HeatLoss,
  min_rain_mm: Millimeters,
  clean_within: Tolerance,
  clean_row: Text? = none,
  range: DateRange = DateRange {},
}

// The row that lost the most energy comes first. `rain` is only the rain that was enough to wash
// panels.
pub data Audit { rows: List<RowAudit>, robots: List<Standing>, rain: List<Period> }

// `performance` and the diary's storms and faults are for the whole record. The other findings are
// for the dates in the range.
pub data RowAudit {
  name: Text,
  performance: Performance,
  declines: List<Tooth>,
  recoveries: List<Recovery>,
  passes: List<JudgedPass>,
  days: List<DayLoss>,
  loss: Loss,
  odd_days: Int = 0,
  hand_washes: List<HandWash> = [],
  logged_storms: List<Period> = [],
  faults: List<Fault> = [],
  is_in_diary: Bool = false,
}

pub fn RowAudit.limited_hours(self) -> Int { @days.sum(day => day.limited_hours) }

pub fn RowAudit.failures(self) -> Int { @passes.count(judged => judged.verdict.is_failure) }

// Each logged pass in the range has one verdict, which rests on all of this row's own measurements
// and logs.
spec fn RowAudit.judges_by(self, log: CleaningLog, tolerance: Tolerance, range: DateRange) -> Bool {
  points = @performance.sawtooth.points
  reported = log.passes.filter(pass => range.covers(pass.at))
  @passes.map(judged => judged.pass) == reported and every judged in @passes {
    if judged.gap is some(gap) {
      gap.is_measured_by(points)
        and gap.matches_logs(log)
        and gap.during.start <= judged.pass.at <= gap.during.end
        and judged.verdict.follows_from(gap, tolerance)
    } else {
      judged.verdict is :unmeasured and not any next in 1..points.size {
        points[next - 1].measured.end <= judged.pass.at <= points[next].measured.start
      }
    }
  }
}

// So does each recovery, which is listed once, and its cause.
spec fn RowAudit.credits_by(self, log: CleaningLog) -> Bool {
  points = @performance.sawtooth.points
  gaps.are_in_order(@recoveries.map(recovery => recovery.gap), points)
    and every recovery in @recoveries {
      recovery.gap.is_step
        and recovery.gap.after >= recovery.gap.before + max(1, recovery.gap.margin)
        and recovery.gap.is_measured_by(points)
        and recovery.gap.matches_logs(log)
        and recovery.cause.follows_from(recovery.gap)
    }
}

// No robot is credited for a row that it didn't pass over at that time, or for what rain may have
// done. None is praised for another's work. Its recovery is listed, if it's first seen in the
// range.
spec fn RowAudit.is_fair(self, log: CleaningLog, range: DateRange) -> Bool {
  (every recovery in @recoveries {
    if recovery.cause is :robot(name) {
      log.passes.any(
        pass => pass.robot == name
          and recovery.gap.during.start <= pass.at <= recovery.gap.during.end
      )
        and log.rain.all(
          fall => fall.end <= recovery.gap.during.start or recovery.gap.during.end <= fall.start
        )
    }
  })
    and every judged in @passes {
      if judged.verdict is :cleaned {
        judged.gap is some(gap)
          and gap.is_recovery()
          and Cause.robot(judged.pass.robot).follows_from(gap)
          and if range.covers(gap.during.end) {
            any recovery in @recoveries {
              gap == recovery.gap and recovery.cause is :robot(name) and name == judged.pass.robot
            }
          }
      }
    }
}

// No pass fails, or counts in a score, if part of a logged storm fell between its measurements.
spec fn RowAudit.excuses(self, logged: [Period]) -> Bool {
  every judged in @passes {
    if judged.gap is some(gap)
        and logged.any(storm => storm.start < gap.during.end and gap.during.start < storm.end) {
      gap.has_storm and not judged.verdict.is_failure
    }
  }
}

// No robot gets a recovery, praise or blame from the two measurements around a hand wash.
spec fn RowAudit.sets_aside(self, hand_washes: [Period]) -> Bool {
  every wash in hand_washes {
    (every recovery in @recoveries {
      if wash.is_within(recovery.gap.during) { recovery.cause is not :robot(_) }
    })
      and every judged in @passes {
        if judged.gap is some(gap) and wash.is_within(gap.during) {
          judged.verdict is not :cleaned | :weak | :no_effect
        }
      }
  }
}

// Just the hand washes in the range are listed, and no pass or recovery from outside it.
spec fn RowAudit.keeps_to(self, range: DateRange, hand_washes: [Period]) -> Bool {
  @hand_washes.map(wash => wash.during) == hand_washes.filter(wash => range.covers(wash.start))
    and (every judged in @passes { range.covers(judged.pass.at) })
    and every recovery in @recoveries { range.covers(recovery.gap.during.end) }
}

spec fn RowAudit.is_true_to(self, row: Row, rain: [Period], settings: Settings) -> Bool {
  // No hour outside the range counts in the lost energy, and each one inside it does.
  hours = row.hours.filter(hour => settings.range.covers(hour.start))

  // This doesn't call `CleaningLog.of`, so that a slip there can't change the claims too.
  log = CleaningLog { passes: row.passes, rain, hand_washes: row.diary.hand_washes }
  @name == row.name
    and @judges_by(log, settings.clean_within, settings.range)
    and @credits_by(log)
    and @is_fair(log, settings.range)
    and @excuses(row.diary.storms)
    and @sets_aside(row.diary.hand_washes)
    and @keeps_to(settings.range, row.diary.hand_washes)
    and @loss.adds_up(hours, @performance, settings.heat_loss)
    and losses.days_add_up(@days, hours, @performance, settings.heat_loss)
}

pub fn audit(farm: Farm, settings: Settings) -> Audit {
  claim if settings.clean_row is none { succeeds }

  // A rated row is never compared with a clean row that has no rating.
  claim if succeeds and settings.clean_row is some(name) {
    farm.rows.all(row => row.clean_kw is none)
      or farm.rows.any(row => row.name == name and row.clean_kw is not none)
  }

  claim if succeeds {
    showers.is_washing_rain(result.rain, farm.rain, settings.min_rain_mm)
  }

  // Each row is audited from its own records, and none is left out or added.
  claim if succeeds {
    result.rows.size == farm.rows.size
      and (every row in farm.rows {
        any audited in result.rows { audited.is_true_to(row, result.rain, settings) }
      })
      and (every audited in result.rows {
        any row in farm.rows { audited.is_true_to(row, result.rain, settings) }
      })
  }

  // The ranking covers every row's passes.
  claim if succeeds {
    ranking.accounts_for(
      result.robots,
      result.rows.flat_map(row => row.passes),
      settings.clean_within,
    ) and ranking.is_worst_first(result.robots)
  }

  // Every robot with a failed pass has a score.
  claim if succeeds {
    every standing in result.robots {
      if standing.passes.any(judged => judged.verdict.is_failure) { standing.removed is not none }
    }
  }

  // No pass outside the range counts in a robot's score.
  claim if succeeds {
    every standing in result.robots {
      every judged in standing.passes { settings.range.covers(judged.pass.at) }
    }
  }

  rain = showers.washing_rain(farm.rain, settings.min_rain_mm)
  count = farm.rows.size
  shared_drift =
    settings.clean_row.map(name => drift.find(name, farm.rows, rain, settings.heat_loss))
  tracked = farm.rows.map(row => {
    log = CleaningLog.of(row, rain)
    days = daily.measure(row.hours, log.cleanings(), settings.heat_loss)
    performance.track(days, row, log, shared_drift)
  })

  evidence = List.filled_by(count, i => {
    gaps.find(tracked[i].sawtooth, CleaningLog.of(farm.rows[i], rain))
  })

  storm_dates = storms.find(evidence, tracked.map(row => row.sawtooth.points))
  var rows = List<RowAudit>()
  for i, row in farm.rows {
    invariant rows.size == i

    // Until they're sorted, each audit is at its own row's position.
    invariant every done in 0..i { rows[done].is_true_to(farm.rows[done], rain, settings) }

    marked = storms.mark(evidence[i], storm_dates, row.diary.storms)
    prove gaps.are_evidence(evidence[i], tracked[i].sawtooth, CleaningLog.of(row, rain))
    rows.push(audit_row(row, tracked[i], marked, settings, proof_only(rain)))
  }

  rows = by_loss(rows, proof_only(farm.rows), proof_only(rain), proof_only(settings))
  passes = rows.flat_map(row => row.passes)
  prove every row in rows {
    every judged in row.passes { settings.range.covers(judged.pass.at) }
  }

  prove every judged in passes { settings.range.covers(judged.pass.at) }
  prove every row in rows {
    every judged in row.passes { ranking.fails_only_on_dust(judged, settings.clean_within) }
  }

  robots = ranking.rank(passes, settings.clean_within)
  proof ranking.failures_are_scored(robots, passes, settings.clean_within)
  Audit { robots, rows, rain }
}

// The other parameters are only for the claims, which say that sorting loses no row's audit.
fn by_loss(
  take audits: List<RowAudit>,
  rows: ProofOnly<List<Row>>,
  rain: ProofOnly<List<Period>>,
  settings: ProofOnly<Settings>,
) -> List<RowAudit> {
  proved require audits.size == rows.size
    and every i in 0..rows.size { audits[i].is_true_to(rows[i], rain, settings) }

  claim result.size == rows.size
  claim every row in rows {
    any audited in result { audited.is_true_to(row, rain, settings) }
  }

  claim every audited in result {
    any row in rows { audited.is_true_to(row, rain, settings) }
  }

  audits.sort_by(row => (-row.loss.lost_wh, row.name[..]))
  audits
}

// The range is only applied here, after the fit, so that what's outside it still shows what clean
// is and what a pass did. `rain` is only for the claims, since the evidence already has it.
fn audit_row(
  row: Row,
  tracked: Performance,
  evidence: [Gap],
  settings: Settings,
  rain: ProofOnly<List<Period>>,
) -> RowAudit {
  proved require gaps.are_evidence(evidence, tracked.sawtooth, CleaningLog.of(row, rain))
  proved require every gap in evidence {
    if row.diary.storms.any(
      storm => storm.start < gap.during.end and gap.during.start < storm.end
    ) {
      gap.has_storm
    }
  }

  claim result.is_true_to(row, rain, settings)

  range = settings.range
  hours = row.hours.filter(hour => range.has(hour.start))
  prove identical(hours, row.hours.filter(hour => range.covers(hour.start)))
  passes = row.passes.filter(pass => range.has(pass.at))
  washes = row.diary.hand_washes.filter(wash => range.has(wash.start))
  lost = losses.of_row(hours, tracked, settings.heat_loss)
  audited = RowAudit {
    name: row.name,
    performance: tracked,
    declines: tracked.sawtooth.teeth_in(range),
    recoveries: recoveries.find(evidence, range),
    passes: verdicts.judge_passes(passes, evidence, settings.clean_within),
    days: lost.days,
    loss: lost.total,
    odd_days: tracked.odd_days.count(date => range.has(date.start_of_day())),
    hand_washes: hand_washes.measure(washes, tracked.reference, evidence),
    logged_storms: row.diary.storms,
    faults: row.diary.faults,
    is_in_diary: row.diary != Diary {},
  }

  spec log = CleaningLog.of(row, rain)
  prove audited.judges_by(log, settings.clean_within, range)
  prove audited.credits_by(log)
  prove audited.keeps_to(range, row.diary.hand_washes)
  prove every judged in audited.passes {
    if judged.gap is some(gap) and gap.is_recovery() and range.covers(gap.during.end) {
      any recovery in audited.recoveries { recovery.gap == gap }
    }
  }

  proof is_fair_by_evidence(audited, log, settings)
  audited
}

// Verdicts and causes that follow from the evidence are fair, if no recovery in the range is
// missed.
proof fn is_fair_by_evidence(audited: RowAudit, log: CleaningLog, settings: Settings) {
  require audited.judges_by(log, settings.clean_within, settings.range)
  require audited.credits_by(log)
  require every judged in audited.passes {
    if judged.gap is some(gap) and gap.is_recovery() and settings.range.covers(gap.during.end) {
      any recovery in audited.recoveries { recovery.gap == gap }
    }
  }

  claim audited.is_fair(log, settings.range)

  prove every judged in audited.passes {
    if judged.gap is some(gap) { gap.passes.has(judged.pass) }
  }
}
