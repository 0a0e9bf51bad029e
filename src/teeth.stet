// Fits a sawtooth to a row's daily performance: slow, straight declines, with sudden steps between.
import time
import ./farm { Period }
import ./ranges { DateRange }
import ./statistics { median }
import ./times { whole_days }

// One day's performance, as a percentage of the clean reference. `follows_cleaning` says that a
// pass, rain or a hand wash was logged since the point before. The other two are from the diary.
pub data Point {
  measured: Period,
  percent: F64,
  follows_cleaning: Bool,
  follows_hand_wash: Bool = false,
  follows_storm: Bool = false,
}

pub type Sawtooth {
  pub readonly points: List<Point>,
  pub readonly teeth: List<Tooth>,
  pub readonly scatter: Scatter,
}
  // The teeth are in order, and each point is in exactly one.
  claim every tooth in @teeth { tooth.first < tooth.end <= @points.size }
  claim every i in 0..@teeth.size {
    @teeth[i].first == if i == 0 { 0 } else { @teeth[i - 1].end }
  }
  claim @points.size == (@teeth.last()?.end else 0)

// The decline through `points[first..end]`.
pub data Tooth { first: Size, end: Size, line: Line }

// How a row's points usually move: by `daily_change` each day, give or take `noise`, which is a
// standard deviation.
pub data Scatter { daily_change: F64, noise: F64 }

pub type Line {
  center_day: F64,
  center_percent: F64,
  pub readonly daily_change: F64,
  center_variance: F64,
  slope_variance: F64,
}

// Returns the whole days that a tooth covers, from midnight to midnight.
pub fn Sawtooth.days_of(self, tooth: Tooth) -> Period {
  (first, last) = (@points[tooth.first], @points[tooth.end - 1])
  whole_days(time.date(first.measured.start), time.date(last.measured.start))
}

// Returns the teeth that have a measured day in the range, each cut to those days on the same line.
pub fn Sawtooth.teeth_in(self, range: DateRange) -> List<Tooth> {
  @teeth.filter_map(tooth => {
    own = @points[tooth.first..tooth.end]
    first = try own.find_where(point => range.has(point.measured.start))
    last = try own.find_last_where(point => range.has(point.measured.start))
    some(Tooth { ..tooth, first: tooth.first + first, end: tooth.first + last + 1 })
  })
}

// Returns the height of a tooth's line at each of its points.
pub fn Sawtooth.fitted(self, tooth: Tooth) -> List<F64> {
  @points[tooth.first..tooth.end].map(point => tooth.line.percent_at(point.measured.middle()))
}

// Returns the line of the tooth that covers this date, if one does.
pub fn Sawtooth.line_on(self, date: time.Date) -> Line? {
  noon = date.start_of_day() + 12h
  tooth = try @teeth.get(@teeth.partition_point(other => @days_of(other).end < noon))
  if @days_of(tooth).start < noon { tooth.line } else { none }
}

pub fn Line.percent_at(self, moment: Moment) -> F64 {
  @center_percent + @daily_change * (day_of(moment) - @center_day)
}

// Returns the square of the standard error of `percent_at`.
pub fn Line.variance_at(self, moment: Moment) -> F64 {
  @center_variance + @slope_variance * (day_of(moment) - @center_day).powi(2)
}

fn day_of(moment: Moment) -> F64 { F64(moment.ms()) / F64(24h.ms()) }

pub fn Point.day(self) -> F64 { day_of(@measured.middle()) }

// What a step has to save in squared error, in units of the noise. Where a cleaning was logged a
// step is expected, so it needs less evidence.
const logged_step_cost = 7.0
const unlogged_step_cost = 22.0

// The diary is trusted, so a step there needs next to none. Otherwise the step could be bent into a
// line, or moved to a robot's night, and that robot would get a recovery.
const diary_step_cost = 1.0

// Finds the cheapest of all the ways to cut the points into teeth (optimal partitioning).
pub fn fit(take points: List<Point>) -> Sawtooth {
  scatter = estimate_scatter(points)
  days = points.map(point => point.day())

  // For each n, the least cost of `points[..n]`, and where its last tooth starts.
  var costs: List<F64> = [0.0], starts: List<Size> = [0]
  for end in 1..=points.size {
    invariant starts.size == end and every n in 1..starts.size { starts[n] < n }

    var sums = Sums {}, least = F64.infinity(), start: Size = 0
    for first in reverse 0..end {
      invariant start < end

      sums.add(days[first], points[first].percent)
      cost = costs[first] + points[first].step_cost() + sums.misfit(scatter)
      if cost <= least {
        least = cost
        start = first
      }
    }

    costs.push(least)
    starts.push(start)
  }

  var teeth = List<Tooth>(), end = points.size
  while end > 0 {
    invariant 0 <= end <= points.size and end == (teeth.last()?.first else points.size)
    invariant every tooth in teeth { tooth.first < tooth.end <= points.size }
    invariant every i in 0..teeth.size {
      teeth[i].end == if i == 0 { points.size } else { teeth[i - 1].first }
    }

    first = starts[end]
    teeth.push(Tooth { first, end, line: fit_line(points[first..end], scatter) })
    end = first
  }

  Sawtooth { points, teeth: teeth.reversed(), scatter }
}

fn Point.step_cost(self) -> F64 {
  if @follows_hand_wash or @follows_storm { return diary_step_cost }
  if @follows_cleaning { logged_step_cost } else { unlogged_step_cost }
}

pub fn fit_line(points: [Point], scatter: Scatter) -> Line {
  require not points.is_empty()

  var sums = Sums {}
  for point in points { sums.add(point.day(), point.percent) }

  Line {
    center_day: sums.mean_x,
    center_percent: sums.mean_y,
    daily_change: sums.slope(scatter),
    center_variance: scatter.noise.powi(2) / sums.count,
    slope_variance: scatter.noise.powi(2) / (sums.xx + scatter.pull()),
  }
}

// Running sums for least squares, taken about the means so that large dates lose no precision.
type Sums {
  count: F64 = 0.0,
  mean_x: F64 = 0.0,
  mean_y: F64 = 0.0,
  xx: F64 = 0.0,
  xy: F64 = 0.0,
  yy: F64 = 0.0,
}

fn Sums.add(edit self, x: F64, y: F64) {
  dx = x - @mean_x
  dy = y - @mean_y
  @count += 1.0
  @mean_x += dx / @count
  @mean_y += dy / @count
  @xx += dx * (x - @mean_x)
  @xy += dx * (y - @mean_y)
  @yy += dy * (y - @mean_y)
}

// Dust only builds up, so a line may fall or stay flat, and any gain has to be a step.
fn Sums.slope(self, scatter: Scatter) -> F64 {
  min((@xy + scatter.pull() * scatter.daily_change) / (@xx + scatter.pull()), 0.0)
}

fn Sums.misfit(self, scatter: Scatter) -> F64 {
  slope = @slope(scatter)
  squared_error = @yy - 2.0 * slope * @xy + slope * slope * @xx
  (squared_error + scatter.pull() * (slope - scatter.daily_change).powi(2)) / scatter.noise.powi(2)
}

// How far one tooth's slope usually is from its row's, in points a day.
const slope_spread = 0.3

// How hard a slope is pulled toward the row's usual one. This steadies a tooth of two or three
// days, and keeps a dust storm from being fitted as a steep decline.
fn Scatter.pull(self) -> F64 { (@noise / slope_spread).powi(2) }

// With fewer changes than this, the noise can't be told, and is usually taken to be at least
// `unknown_noise`.
const enough_changes = 8
const unknown_noise = 0.5
pub const least_noise = 0.1

// `had_cleaning_before` says that the change before this one had a cleaning.
data Change { days: F64, percent: F64, has_cleaning: Bool, had_cleaning_before: Bool }

// Uses medians of the changes from one point to the next, which a few steps don't move.
pub fn estimate_scatter(points: [Point], assumed_noise: F64 = unknown_noise) -> Scatter {
  var changes = List<Change>()
  for i in 1..points.size {
    if points[i].follows_storm { continue }
    changes.push(Change {
      days: points[i].day() - points[i - 1].day(),
      percent: points[i].percent - points[i - 1].percent,
      has_cleaning: points[i].follows_cleaning,
      had_cleaning_before: points[i - 1].follows_cleaning,
    })
  }

  if changes.is_empty() { return Scatter { daily_change: 0.0, noise: assumed_noise } }
  uncleaned = changes.filter(change => not change.has_cleaning)
  usual = if uncleaned.size >= enough_changes { uncleaned } else { changes }
  var deviations = deviations_of(usual)

  // A cleaning just after another has no built-up dust to remove, so it shows the noise too.
  // Without those, a nightly robot's few nights off would speak for its whole year.
  recleaned = changes.filter(change => change.has_cleaning and change.had_cleaning_before)
  if min(uncleaned.size, recleaned.size) >= enough_changes {
    deviations += deviations_of(recleaned)
  }

  // Normal noise has a median size of 0.6745 deviations, and a change holds two points' noise.
  noise = median(deviations) / 0.6745 / (2.0).sqrt()
  floor = if changes.size >= enough_changes { least_noise } else { assumed_noise }
  Scatter { daily_change: daily_change_of(usual), noise: max(noise, floor) }
}

fn daily_change_of(changes: [Change]) -> F64 {
  min(median(changes.map(change => change.percent / change.days)), 0.0)
}

// Returns how far each change is from what's usual among them.
fn deviations_of(changes: [Change]) -> List<F64> {
  daily_change = daily_change_of(changes)
  changes.map(change => (change.percent - daily_change * change.days).abs())
}
