// Works out everything that the tables and the chart show.
part specs/audit, proofs/audit

import ./cleaning_log { CleaningLog }
import ./daily { HeatLoss }
import ./drift { Drift }
import ./farm { Diary, Farm, Fault, Millimeters, Period, Row }
import ./gaps { Gap }
import ./hand_washes { HandWash }
import ./losses { DayLoss, Loss }
import ./performance { Performance }
import ./ranges { DateRange }
import ./ranking { Standing }
import ./recoveries { Cause, Recovery }
import ./showers
import ./storms
import ./teeth { Tooth }
import ./verdicts { JudgedPass, Tolerance }

pub data Settings {
  heat_loss: HeatLoss,
  min_rain_mm: Millimeters,
  clean_within: Tolerance,
  clean_row: Text? = none,
  range: DateRange = DateRange {},
}

// The row that lost the most energy comes first. `rain` is only the rain that was enough to wash
// panels.
pub data Audit { rows: List<RowAudit>, robots: List<Standing>, rain: List<Period> }

// `performance` and the diary's storms and faults are for the whole record. The other findings are
// for the dates in the range.
pub data RowAudit {
  name: Text,
  performance: Performance,
  declines: List<Tooth>,
  recoveries: List<Recovery>,
  passes: List<JudgedPass>,
  days: List<DayLoss>,
  loss: Loss,
  odd_days: Int = 0,
  hand_washes: List<HandWash> = [],
  logged_storms: List<Period> = [],
  faults: List<Fault> = [],
  is_in_diary: Bool = false,
}

pub fn RowAudit.limited_hours(self) -> Int { @days.sum(day => day.limited_hours) }

pub fn RowAudit.failures(self) -> Int { @passes.count(judged => judged.verdict.is_failure) }

pub fn audit(farm: Farm, settings: Settings) -> Audit {
  claim if settings.clean_row is none { succeeds }

  // A rated row is never compared with a clean row that has no rating.
  claim if succeeds and settings.clean_row is some(name) {
    farm.rows.all(row => row.clean_kw is none)
      or farm.rows.any(row => row.name == name and row.clean_kw is not none)
  }

  claim if succeeds {
    showers.is_washing_rain(result.rain, farm.rain, settings.min_rain_mm)
  }

  // Each row is audited from its own records, and none is left out or added.
  claim if succeeds {
    result.rows.size == farm.rows.size
      and (every row in farm.rows {
        any audited in result.rows { audited.is_true_to(row, result.rain, settings) }
      })
      and (every audited in result.rows {
        any row in farm.rows { audited.is_true_to(row, result.rain, settings) }
      })
  }

  // The ranking covers every row's passes.
  claim if succeeds {
    ranking.accounts_for(
      result.robots,
      result.rows.flat_map(row => row.passes),
      settings.clean_within,
    ) and ranking.is_worst_first(result.robots)
  }

  // Every robot with a failed pass has a score.
  claim if succeeds {
    every standing in result.robots {
      if standing.passes.any(judged => judged.verdict.is_failure) { standing.removed is not none }
    }
  }

  // No pass outside the range counts in a robot's score.
  claim if succeeds {
    every standing in result.robots {
      every judged in standing.passes { settings.range.covers(judged.pass.at) }
    }
  }

  rain = showers.washing_rain(farm.rain, settings.min_rain_mm)
  shared = settings.clean_row.map(name => drift.find(name, farm.rows, rain, settings.heat_loss))
  tracked = farm.rows.map(row => track(row, rain, shared, settings.heat_loss))
  rows = by_loss(audit_rows(farm.rows, tracked, rain, settings))
  robots = ranking.rank(rows.flat_map(row => row.passes), settings.clean_within)
  proof ranked_passes_are_sound(robots, rows, farm.rows, rain, settings)
  Audit { robots, rows, rain }
}

fn track(row: Row, rain: [Period], shared: Drift?, heat_loss: HeatLoss) -> Performance {
  log = CleaningLog.of(row, rain)
  performance.track(daily.measure(row.hours, log.cleanings(), heat_loss), row, log, shared)
}

// No row can be judged until all have their evidence, since a storm may only show in the others.
fn audit_rows(
  rows: [Row],
  tracked: [Performance],
  rain: [Period],
  settings: Settings,
) -> List<RowAudit> {
  proved require tracked.size == rows.size

  claim result.size == rows.size
  claim every i in 0..rows.size { result[i].is_true_to(rows[i], rain, settings) }

  evidence = List.filled_by(rows.size, i => {
    gaps.find(tracked[i].sawtooth, CleaningLog.of(rows[i], rain))
  })

  storm_dates = storms.find(evidence, tracked.map(row => row.sawtooth.points))
  var audits = List<RowAudit>()
  for i, row in rows {
    invariant audits.size == i
    invariant every done in 0..i { audits[done].is_true_to(rows[done], rain, settings) }

    marked = storms.mark(evidence[i], storm_dates, row.diary.storms)
    prove gaps.are_evidence(evidence[i], tracked[i].sawtooth, CleaningLog.of(row, rain))
    audits.push(audit_row(row, tracked[i], marked, settings, proof_only(rain)))
  }

  audits
}

// The range is only applied here, after the fit, so that what's outside it still shows what clean
// is and what a pass did. `rain` is only for the claims, since the evidence already has it.
fn audit_row(
  row: Row,
  tracked: Performance,
  evidence: [Gap],
  settings: Settings,
  rain: ProofOnly<List<Period>>,
) -> RowAudit {
  proved require gaps.are_evidence(evidence, tracked.sawtooth, CleaningLog.of(row, rain))
  proved require every gap in evidence {
    if row.diary.storms.any(
      storm => storm.start < gap.during.end and gap.during.start < storm.end
    ) {
      gap.has_storm
    }
  }

  claim result.is_true_to(row, rain, settings)

  range = settings.range
  hours = row.hours.filter(hour => range.has(hour.start))
  prove identical(hours, row.hours.filter(hour => range.covers(hour.start)))
  passes = row.passes.filter(pass => range.has(pass.at))
  washes = row.diary.hand_washes.filter(wash => range.has(wash.start))
  lost = losses.of_row(hours, tracked, settings.heat_loss)
  audited = RowAudit {
    name: row.name,
    performance: tracked,
    declines: tracked.sawtooth.teeth_in(range),
    recoveries: recoveries.find(evidence, range),
    passes: verdicts.judge_passes(passes, evidence, settings.clean_within),
    days: lost.days,
    loss: lost.total,
    odd_days: tracked.odd_days.count(date => range.has(date.start_of_day())),
    hand_washes: hand_washes.measure(washes, tracked.reference, evidence),
    logged_storms: row.diary.storms,
    faults: row.diary.faults,
    is_in_diary: row.diary != Diary {},
  }

  spec log = CleaningLog.of(row, rain)
  prove audited.judges_by(log, settings.clean_within, range)
  prove audited.credits_by(log)
  prove audited.keeps_to(range, row.diary.hand_washes)
  prove every judged in audited.passes {
    if judged.gap is some(gap) and gap.is_recovery() and range.covers(gap.during.end) {
      any recovery in audited.recoveries { recovery.gap == gap }
    }
  }

  proof is_fair_by_evidence(audited, log, settings)
  audited
}

fn by_loss(take audits: List<RowAudit>) -> List<RowAudit> {
  // Sorting loses no row's audit, and adds none.
  claim result.size == (old audits).size
  claim every i in 0..(old audits).size {
    any sorted in result { identical(sorted, (old audits)[i]) }
  }

  claim every sorted in result {
    any i in 0..(old audits).size { identical(sorted, (old audits)[i]) }
  }

  audits.sort_by(row => (-row.loss.lost_wh, row.name[..]))
  audits
}
