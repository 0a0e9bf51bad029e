import random
import ./helpers { at, daily_points, is_near }

fn starts(sawtooth: Sawtooth) -> List<Int> { sawtooth.teeth.map(tooth => Int(tooth.first)) }

test "finds each tooth, its height and its slope" {
  sawtooth = fit(daily_points(List.filled_by(30, day => 100.0 - 0.4 * F64(day % 10))))
  expect starts(sawtooth) == [0, 10, 20]
  for tooth in sawtooth.teeth {
    expect is_near(tooth.line.daily_change, -0.4)
    expect is_near(tooth.line.percent_at(at(tooth.first, 12)), 100.0)
  }
}

test "noise makes no teeth, and hides none" {
  var rng = random.new(each(0..10))
  percents = List.filled_by(60, day => 100.0 - 0.3 * F64(day % 30) + 0.4 * rng.normal())
  expect starts(fit(daily_points(percents))) == [0, 30]
}

test "a dust storm is a step down, and not a steep decline" {
  percents = List.filled_by(20, day => (if day < 8 { 100.0 } else { 92.0 }) - 0.2 * F64(day))
  sawtooth = fit(daily_points(percents))
  expect starts(sawtooth) == [0, 8]
  expect sawtooth.teeth.all(tooth => is_near(tooth.line.daily_change, -0.2))
}

test "a small step is only believed where a cleaning was logged" {
  percents = List.filled_by(20, day => (if day < 10 { 99.6 } else { 100.0 }) - 0.2 * F64(day))
  expect starts(fit(daily_points(percents))) == [0]
  expect starts(fit(daily_points(percents, cleaned: [10]))) == [0, 10]
}

type Height = Int where 20 <= it <= 125

test "each point is in one tooth, and no tooth rises" (heights: List<Height>) {
  var covered = 0
  for tooth in fit(daily_points(heights.map(height => F64(height)))).teeth {
    expect covered == tooth.first < tooth.end
    expect tooth.line.daily_change <= 0.0
    covered = tooth.end
  }

  expect covered == heights.size
}

// The cost of one tooth, added up point by point.
fn plain_cost(points: [Point], scatter: Scatter) -> F64 {
  line = fit_line(points, scatter)
  misses = points.map(point => point.percent - line.percent_at(point.measured.middle()))
  misses.sum(miss => (miss / scatter.noise).powi(2))
    + ((line.daily_change - scatter.daily_change) / slope_spread).powi(2)
    + points[0].step_cost()
}

fn cheapest_of_all_cuts(points: [Point], scatter: Scatter) -> F64 {
  var least = if points.is_empty() { 0.0 } else { F64.infinity() }
  for cut in 1..=points.size {
    least =
      min(least, plain_cost(points[..cut], scatter) + cheapest_of_all_cuts(points[cut..], scatter))
  }

  least
}

test "no other way to cut the points is cheaper" (seed: u32) {
  var rng = random.new(seed)
  points = daily_points(
    List.filled_by(9, day => 100.0 - F64(day % 4) + 0.6 * rng.normal()),
    cleaned: [rng.below(9)],
  )
  sawtooth = fit(points)
  cost = sawtooth.teeth.sum(tooth => plain_cost(points[tooth.first..tooth.end], sawtooth.scatter))
  expect is_near(cost, cheapest_of_all_cuts(points, sawtooth.scatter))
}
