// Simulates farms hour by hour, and holds the findings for each row against what really happened.
// It shares no code with the sample or with the analysis.
import random
import ./audit { Audit, RowAudit }
import ./farm { Pass }
import ./helpers { at, defaults, row_named }
import ./records { Records }
import ./times { format_time }

table Brush | removes: F64 {
  working   | 1.0
  worn      | 0.25
  dead      | 0.0
}

type Hundredths = Int where 10 <= it <= 60
type Interval = Int where 1 <= it <= 14
type HalfHour = Int where 0 <= it <= 47

// A row starts clean, and loses `daily_dust` hundredths of a point each day. Its own robot passes
// at the same time of day, every so many days.
data RowPlan {
  daily_dust: Hundredths,
  every_days: Interval,
  pass_time: HalfHour,
  brush: Brush,
  is_rated: Bool,
}

type RowPlans = List<RowPlan> where 1 <= it.size <= 3

const day_count = 60
type DayNumber = Int where 2 <= it < day_count

// It may rain from 03:00 to 04:00 on one day. Every seventh day is limited around noon. `noise` is
// the standard deviation of the error that a day's readings share, in percentage points.
data FarmPlan { rows: List<RowPlan>, rains_on: DayNumber?, noise: F64, seed: u32 }

// Dust and gains are in percentage points. `sky` is the day's sunlight as a share of a usual day's.
data TruePass { at: Moment, dust: F64, gain: F64, sky: F64 }

data TrueRow {
  name: Text,
  plan: RowPlan,
  clean_kwh: F64 = 0.0,
  lost_kwh: F64 = 0.0,
  passes: List<TruePass> = [],
}

data Simulated { records: Records, rows: List<TrueRow> }

fn simulate_farm(plan: FarmPlan) -> Simulated {
  var records = Records {
    readings: "time,row,energy_kwh,sunlight_w_m2,panel_temp_c,limited\n",
    robots: "time,robot,row\n",
    rain: "time,rain_mm\n",
  }

  if plan.rains_on is some(day) { records.rain.add("{format_time(at(day, 3))},8\n") }
  var rng = random.new(plan.seed), rows = List<TrueRow>(), ratings = "row,clean_kw\n"
  for i, row in plan.rows {
    clean_kw = 40.0 + 15.0 * F64(i)
    if row.is_rated { ratings.add("A{i},{clean_kw}\n") }
    rows.push(simulate_row("A{i}", clean_kw, row, plan, edit records, edit rng))
  }

  Simulated { records: Records { ..records, ratings }, rows }
}

fn simulate_row(
  name: Str,
  clean_kw: F64,
  row: RowPlan,
  plan: FarmPlan,
  edit records: Records,
  edit rng: random.Rng,
) -> TrueRow {
  var truth = TrueRow { name, plan: row }, dust = 0.0
  for day in 0..day_count {
    sky = 0.8 + 0.4 * rng.float()
    error = 1.0 + plan.noise / 100.0 * rng.normal()
    for hour in 0..24 {
      if plan.rains_on == day and hour == 3 { dust = 0.0 }

      var mean_dust = 0.0
      for half in 0..2 {
        if (day + 1) % row.every_days == 0 and 2 * hour + half == row.pass_time {
          pass = TruePass {
            at: at(day, hour) + 30m * half,
            dust,
            gain: dust * row.brush.removes,
            sky,
          }

          records.robots.add("{format_time(pass.at)},R{name},{name}\n")
          truth.passes.push(pass)
          dust -= pass.gain
        }

        settled = F64(row.daily_dust) / 100.0 / 48.0
        mean_dust += (dust + settled / 2.0) / 2.0
        dust += settled
      }

      if hour < 6 or hour >= 18 { continue }
      sunlight = (sky * (850.0 - 24.0 * (F64(hour) - 11.5).powi(2))).round()
      celsius = 20 + hour + day / 4
      clean_kwh = clean_kw * sunlight / 1000.0 * (1.0 - 0.0035 * F64(celsius - 25))
      var kwh = clean_kwh * (1.0 - mean_dust / 100.0) * error
      is_limited = day % 7 == 3 and 11 <= hour <= 13
      if is_limited {
        kwh /= 2.0
      } else {
        truth.clean_kwh += clean_kwh
        truth.lost_kwh += clean_kwh * mean_dust / 100.0
      }

      numbers = "{kwh.to_fixed(3)},{sunlight},{celsius}"
      records.readings.add("{format_time(at(day, hour))},{name},{numbers},{is_limited}\n")
    }
  }

  truth
}

fn check_farm(plan: FarmPlan) -> Audit {
  simulated = simulate_farm(plan)
  found = audit.audit(simulated.records.parse(), defaults)
  for truth in simulated.rows {
    row = row_named(truth.name, found)
    truth.check_loss(row, plan)
    truth.check_verdicts(row, plan)
    truth.check_recoveries(row, plan)
  }

  found
}

// Returns the most dust, in points, that an estimated reference can take for clean panels.
fn RowPlan.hidden_dust(self) -> F64 {
  if @is_rated { return 0.0 }
  daily = F64(@daily_dust) / 100.0
  tooth = daily * F64(@every_days)
  match @brush {
    // Some settles before the first measurement.
    :dead => daily
    // Teeth of under a point may be fitted as one flat line, through the mean of their days.
    :working => if tooth < 1.0 { (daily + tooth) / 2.0 } else { daily }
    // The row never gets back to its first peak, which is then passed over as one of the top tenth.
    // It can also be held flat at up to a point below its usual best.
    :worn => max(tooth, daily * F64(day_count / 10)) + daily + 1.0
  }
}

fn TrueRow.check_loss(self, found: RowAudit, farm: FarmPlan) {
  // A whole day is counted at the dust on its sunnier side, so a pass by day misplaces the rest.
  is_by_day = 12 < @plan.pass_time < 36
  half_days = @passes.sum(pass => pass.gain * pass.sky / 2.0)
  misplaced = if is_by_day { half_days / F64(day_count) } else { 0.0 }

  // A split day reads as its whole day would, but is dated by its side's middle. So it's off by the
  // dust that settles between there and noon.
  hours_off = if is_by_day { 3.0 - (F64(@plan.pass_time) / 2.0 - 12.0).abs() / 2.0 } else { 0.0 }
  misdated = F64(@plan.daily_dust) / 100.0 * hours_off / 24.0 / F64(@plan.every_days)

  // Noise averages out over the days, but less so in an estimated reference.
  allowed = 0.02 + misplaced + misdated + farm.noise * if @plan.is_rated { 0.5 } else { 1.5 }
  error = 100.0 * (found.loss.lost_kwh() - @lost_kwh) / @clean_kwh
  expect -allowed - @plan.hidden_dust() <= error <= allowed
}

fn TrueRow.check_verdicts(self, found: RowAudit, farm: FarmPlan) {
  expect found.passes.map(judged => judged.pass)
    == @passes.map(pass => Pass { at: pass.at, robot: "R{@name}" })
  for i, truth in @passes {
    verdict = found.passes[i].verdict
    did_well = truth.gain >= truth.dust / 2.0
    if truth.dust <= 2.0 or did_well { expect not verdict.is_failure }
    if truth.gain == 0.0 { expect verdict is not :cleaned | :weak }

    // Only the ends of the record, or rain, can leave a pass unjudged.
    if verdict is :unmeasured {
      expect truth.at < at(1, 0) or truth.at > at(day_count - 1, 0)
    } else if verdict is :rained {
      expect farm.rains_on is some(day) and at(day - 1, 6) < truth.at < at(day, 18)
    } else if did_well {
      if truth.gain >= 1.5 + 4.0 * farm.noise { expect verdict == :cleaned }
    } else if truth.dust
        >= 4.0 + 8.0 * farm.noise + @plan.hidden_dust() / (1.0 - 2.0 * @plan.brush.removes) {
      expect verdict.is_failure
    }
  }
}

fn TrueRow.check_recoveries(self, found: RowAudit, farm: FarmPlan) {
  expect found.recoveries.all(recovery => {
    found.recoveries.count(other => other.gap.during == recovery.gap.during) == 1
  })

  for recovery in found.recoveries {
    (start, end) = (recovery.gap.during.start, recovery.gap.during.end)
    if farm.rains_on is some(day) and start <= at(day, 3) <= end {
      expect recovery.cause == :rain
    } else {
      expect recovery.cause == :robot("R{@name}")
      expect @passes.any(pass => start <= pass.at <= end and pass.gain > 0.0)
    }
  }
}

test "each row's loss, verdicts and recoveries are the real ones" (
  rows: RowPlans,
  rains_on: DayNumber?,
  seed: u32,
) {
  _ = check_farm(FarmPlan { rows, rains_on, noise: 0.0, seed })
}

test "a dead robot's daily passes by day leave the loss right, at any hour" {
  row = RowPlan {
    daily_dust: each(47, 60),
    every_days: 1,
    pass_time: each(13..36),
    brush: :dead,
    is_rated: true,
  }

  _ = check_farm(FarmPlan { rows: [row], rains_on: none, noise: 0.0, seed: 0 })
}

test "a nightly robot that works is never blamed, by night or by day, and the others are" {
  set_time_limit(120s)
  pass_time = each(4, 18, 23, 25, 30, 44)
  is_rated = each(true, false)
  rows = [(1, Brush.working), (1, :dead), (7, :working), (12, :worn)].map(((every_days, brush)) => {
    RowPlan { daily_dust: 40, every_days, pass_time, brush, is_rated }
  })

  found = check_farm(FarmPlan { rows, rains_on: 30, noise: 0.25, seed: each(0, 1, 2) })
  expect found.robots.map(standing => standing.robot)[..2] == ["RA1", "RA3"]
  for standing in found.robots {
    score = standing.removed else 100.0
    match standing.robot {
      "RA1" => expect score <= 2.0
      "RA3" => expect 20.0 <= score <= 32.0
      else => expect score >= 90.0 and standing.failures() == 0
    }
  }
}
