// Works out everything that the tables and the chart show.
import ./daily { HeatLoss }
import ./drift { Drift }
import ./farm { Farm, Millimeters, Period, Rain, Row }
import ./gaps { Gap }
import ./losses { DayLoss, Loss }
import ./performance { Performance }
import ./ranking { Standing }
import ./recoveries { Recovery }
import ./storms
import ./verdicts { JudgedPass, Tolerance }

pub data Settings {
  heat_loss: HeatLoss,
  min_rain_mm: Millimeters,
  clean_within: Tolerance,
  clean_row: Text? = none,
}

pub data UnusableCleanRow { name: Text }

// The row that lost the most energy comes first. `rain` is only the rain that was enough to wash
// panels.
pub data Audit { rows: List<RowAudit>, robots: List<Standing>, rain: List<Period> }

pub data RowAudit {
  name: Text,
  performance: Performance,
  recoveries: List<Recovery>,
  passes: List<JudgedPass>,
  days: List<DayLoss>,
  loss: Loss,
}

pub fn RowAudit.limited_hours(self) -> Int { @days.sum(day => day.limited_hours) }

pub fn RowAudit.failures(self) -> Int { @passes.count(judged => judged.verdict.is_failure) }

pub fn audit(farm: Farm, settings: Settings) -> Audit {
  rain = washing_rain(farm.rain, settings.min_rain_mm)
  count = farm.rows.size
  shared_drift = find_drift(farm.rows, rain, settings)
  tracked = farm.rows.map(row => track(row, rain, shared_drift, settings))
  evidence = List.filled_by(count, i => gaps.find(tracked[i].sawtooth, farm.rows[i].passes, rain))
  storm_dates = storms.find(evidence)
  var rows = List.filled_by(count, i => {
    audit_row(farm.rows[i], tracked[i], storms.mark(evidence[i], storm_dates), settings)
  })

  rows.sort_by(row => (-row.loss.lost_wh, row.name[..]))
  Audit { robots: ranking.rank(rows.flat_map(row => row.passes)), rows, rain }
}

// A record counts if enough fell within this time of it, so a shower isn't split by the hour or at
// midnight.
const shower_reach = 12h

fn washing_rain(records: [Rain], min_mm: Millimeters) -> List<Period> {
  records.filter_map(rain => {
    first = records.partition_point(other => other.during.start < rain.during.start - shower_reach)
    end = records.partition_point(other => other.during.start <= rain.during.start + shower_reach)

    // Rounding keeps ten records of 0.1 mm from adding up to less than 1 mm.
    total = (records[first..end].sum(other => other.mm) * 1000.0).round() / 1000.0
    if total >= min_mm { some(rain.during) } else { none }
  })
}

fn audit_row(row: Row, tracked: Performance, evidence: [Gap], settings: Settings) -> RowAudit {
  lost = losses.of_row(row.hours, tracked, settings.heat_loss)
  RowAudit {
    name: row.name,
    performance: tracked,
    recoveries: recoveries.find(evidence),
    passes: verdicts.judge_passes(row.passes, evidence, settings.clean_within),
    days: lost.days,
    loss: lost.total,
  }
}

fn washes_of(row: Row, rain: [Period]) -> List<Period> {
  row.passes.map(pass => pass.during()) + rain
}

fn find_drift(rows: [Row], rain: [Period], settings: Settings) -> Drift? {
  name = try settings.clean_row
  row = rows.first_where(other => other.name == name) else fail UnusableCleanRow { name }
  days = daily.measure(row.hours, washes_of(row, rain), settings.heat_loss)
  Drift.of(days) else fail UnusableCleanRow { name }
}

fn track(row: Row, rain: [Period], shared_drift: Drift?, settings: Settings) -> Performance {
  washes = washes_of(row, rain)
  var days = daily.measure(row.hours, washes, settings.heat_loss)
  if shared_drift is some(known) { days = known.cancel(days) }
  performance.track(days, washes, row.clean_kw)
}
