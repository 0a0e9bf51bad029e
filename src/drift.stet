// Uses a row that's kept clean to cancel what moves every row alike but isn't dust, such as the
// seasons or a dirty light sensor.
import time
import ./cleaning_log { CleaningLog }
import ./daily { Day, HeatLoss }
import ./farm { Period, Row }
import ./percents
import ./statistics { median }

// For each date, the clean row's capacity as a share of its rating, or else of its usual one.
pub type Drift { shares: Map<time.Date, F64> }

pub data UnusableCleanRow { name: Text, problem: CleanRowProblem }

pub table CleanRowProblem | message: Str {
  unmeasured              | "has no measured day"
  unrated                 | "needs a rating, since another row has one"
  misrated                | "has no day within 20% to 125% of its rating, so check its rating"
  unsteady                | "has no day within 20% to 125% of its median, so check its readings"
}

// Measures the clean row, which has this name, or refuses it.
pub fn find(name: Str, rows: [Row], rain: [Period], heat_loss: HeatLoss) -> Drift {
  row = rows.first_where(other => other.name == name)
    else fail UnusableCleanRow { name, problem: :unmeasured }

  // Its own median would cancel none of a lasting shortfall against the others' ratings.
  if row.clean_kw is none and rows.any(other => other.clean_kw is not none) {
    fail UnusableCleanRow { name, problem: :unrated }
  }

  days = daily.measure(row.hours, CleaningLog.of(row, rain).cleanings(), heat_loss)
  if days.is_empty() { fail UnusableCleanRow { name, problem: :unmeasured } }
  Drift.of(days, row.clean_kw) else fail UnusableCleanRow {
    name,
    problem: if row.clean_kw is none { :unsteady } else { :misrated },
  }
}

// Returns none if the clean row has no measured day, or none that's near its rating or median.
fn Drift.of(clean_days: [Day], rated_kw: F64?) -> Drift? {
  // No clean row can leave every row unmeasured, which would look as if they had lost nothing.
  claim if result is some(found) { not found.shares.is_empty() }

  if clean_days.is_empty() { return none }
  clean_kw = rated_kw else median(clean_days.map(day => day.capacity_kw))
  var shares = Map.of(clean_days, day => (day.date(), day.capacity_kw / clean_kw))
  shares.retain((_, share) => percents.is_believable(100.0 * share))
  if shares.is_empty() { return none }
  Drift { shares }
}

// Returns 1 on a date when the clean row can't be compared with.
pub fn Drift.share_on(self, date: time.Date) -> F64 { @shares.get(date) else 1.0 }

// Leaves out the days on which the clean row can't be compared with.
pub fn Drift.cancel(self, days: [Day]) -> List<Day> {
  days.filter_map(day => {
    share = try @shares.get(day.date())
    some(Day { ..day, capacity_kw: day.capacity_kw / share })
  })
}
