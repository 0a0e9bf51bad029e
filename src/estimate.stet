// Estimates what a row makes when it's clean from its own best days, for want of a rating or a
// level.
import ./cleaning_log { CleaningLog }
import ./daily { Day }
import ./farm { Diary, Period }
import ./gaps
import ./percents { fit_against, to_points }
import ./statistics { median }
import ./teeth { Point, Sawtooth, Tooth }

// In a short record, a single high day isn't cut off as a tooth of its own, and tilts the line that
// it's in. It may still show that a decline began there, but not how high it began.
pub fn clean_kw(days: [Day], cleanings: [Period]) -> F64 {
  from_all_kw = estimate_from(days, cleanings)
  high = find_high_day(days) else {
    // A line through a step that's too small to find starts above every day that it was fitted to.
    return min(from_all_kw, days.map(day => day.capacity_kw).max() else panic("there are days"))
  }

  min(max(from_all_kw, estimate_from(high.other_days, cleanings)), high.ceiling_kw)
}

// `ceiling_kw` is the most that the other days say that the row can have made.
data HighDay { other_days: List<Day>, ceiling_kw: F64 }

// How fast dust was settling after a day is told from this many of the days that follow it.
const following_days = 4

// Returns none unless the highest day stands out from all the others. This doesn't look at the
// cleanings, so that no log can make a day seem high.
fn find_high_day(days: [Day]) -> HighDay? {
  top = try days.find_max_by(day => day.capacity_kw)
  other_days = days[..top] + days[top + 1..]
  second_kw = try other_days.map(day => day.capacity_kw).max()
  var others = to_points(days, second_kw, [], Diary {})
  highest = others.remove(top)
  usual = teeth.estimate_scatter(others, assumed_noise: teeth.least_noise)

  // The first day of a decline is rightly above all the others, by the dust that fell after it.
  // Either of the next two days can show that, in case one has a dip.
  following = others[top..].first_items(following_days)
  daily_change = min(usual.daily_change, teeth.estimate_scatter(following).daily_change)
  var ceiling = 100.0
  for next in following.first_items(2) {
    ceiling = max(ceiling, next.percent - daily_change * (next.day() - highest.day()))
  }

  if highest.percent - ceiling <= 3.0 * usual.noise { return none }
  HighDay { other_days, ceiling_kw: second_kw * ceiling / 100.0 }
}

// Takes a row to be clean at its peaks. Those are found against a rough reference, which is only a
// unit for the fits.
fn estimate_from(days: [Day], cleanings: [Period]) -> F64 {
  rough_kw = near_top(days.map(day => day.capacity_kw))

  // This fit has no cleanings, so that logging more of them can't make a row look flat.
  flat = flat_stretches(fit_against(rough_kw, days, []))
  as_logged = fit_against(rough_kw, days, cleanings)
  nightly = flat.filter(stretch => has_nightly_cleanings(stretch, as_logged.points))

  fits = fits_to_trust(as_logged, flat, rough_kw, days, cleanings)
  best = fits.map(fit => near_top(peaks(fit, nightly))).max() else panic("some fit is trusted")
  rough_kw * best / 100.0
}

// A cleaning only shows what clean is if it brought a recovery, or held the row flat. The days are
// fitted again without any others, or a dead robot's many passes would outnumber the few days when
// the row was clean.
fn fits_to_trust(
  take as_logged: Sawtooth,
  flat: [Period],
  rough_kw: F64,
  days: [Day],
  cleanings: [Period],
) -> List<Sawtooth> {
  all_days = Period { start: days[0].measured.start, end: days[days.size - 1].measured.end }
  effective = cleanings_within(cleanings, recovery_times(as_logged) + flat)
  if effective == cleanings_within(cleanings, [all_days]) { return [as_logged] }

  // Among many cleanings that did nothing, noise gives a few a false recovery. So the second fit
  // has no recovery's cleaning, and logging one may raise the reference, but never lowers it.
  [
    fit_against(rough_kw, days, effective),
    fit_against(rough_kw, days, cleanings_within(cleanings, flat)),
  ]
}

fn cleanings_within(cleanings: [Period], periods: [Period]) -> List<Period> {
  cleanings.filter(cleaning => periods.any(period => cleaning.is_within(period)))
}

fn recovery_times(sawtooth: Sawtooth) -> List<Period> {
  steps = gaps.find(sawtooth, CleaningLog { passes: [], rain: [], hand_washes: [] })
  steps.filter(gap => gap.is_recovery()).map(gap => gap.during)
}

// A tooth is flat if it has this many measured days, and doesn't clearly fall by this many points.
const least_flat_days = 14
const least_fall = 1.0

// Returns when the row stayed flat at its usual best. A flat tooth further down is only a calm
// spell on dirty panels.
fn flat_stretches(sawtooth: Sawtooth) -> List<Period> {
  usual_best = near_top(sawtooth.teeth.flat_map(tooth => sawtooth.fitted(tooth)))
  sawtooth.teeth.filter_map(tooth => {
    line = tooth.line
    start = sawtooth.points[tooth.first].measured.start
    end = sawtooth.points[tooth.end - 1].measured.end
    clear_fall = least_fall + 2.0 * (line.variance_at(start) + line.variance_at(end)).sqrt()
    is_flat = tooth.end - tooth.first >= least_flat_days
      and line.percent_at(start) - line.percent_at(end) < clear_fall
    is_at_best = usual_best - line.percent_at(start) < clear_fall
    if is_flat and is_at_best { some(Period { start, end }) } else { none }
  })
}

// A stretch is cleaned nightly if this many measured days running follow a cleaning.
const least_nights = 7

fn has_nightly_cleanings(stretch: Period, points: [Point]) -> Bool {
  points
    .filter(point => point.measured.is_within(stretch))
    .chunks_by(point => point.follows_cleaning)
    .any(run => run[0].follows_cleaning and run.size >= least_nights)
}

// Returns the fitted percentage of each day on which the row should be at its best.
fn peaks(sawtooth: Sawtooth, nightly: [Period]) -> List<F64> {
  // A tooth of a single day has nothing to confirm it.
  confirmed = sawtooth.teeth.filter(tooth => tooth.end - tooth.first > 1)
  trusted = if confirmed.is_empty() { sawtooth.teeth } else { confirmed }
  var found = List<F64>()
  for position, tooth in trusted {
    starts_at_peak = not is_still_falling(sawtooth, trusted[..position], tooth)
    for i, point in sawtooth.points[tooth.first..tooth.end] {
      if (i == 0 and starts_at_peak) or point.follows_cleaning or is_held_flat(point, nightly) {
        found.push(tooth.line.percent_at(point.measured.middle()))
      }
    }
  }

  found
}

// The `nightly` stretches stayed flat whether or not the robot came, so each of their days is a
// peak. Otherwise, the more nights it took off, the more a lucky week would weigh.
fn is_held_flat(point: Point, nightly: [Period]) -> Bool {
  nightly.any(stretch => point.measured.is_within(stretch))
}

// One fall may be the end of a high spell. Any more in a row are only dust arriving, and mustn't
// outnumber the peak that they fell from.
fn is_still_falling(sawtooth: Sawtooth, earlier: [Tooth], tooth: Tooth) -> Bool {
  [first, second] = earlier.last_items(2) else return false
  starts_lower(sawtooth, first, second) and starts_lower(sawtooth, second, tooth)
}

// Whether the later tooth starts below the middle of the earlier one.
fn starts_lower(sawtooth: Sawtooth, earlier: Tooth, later: Tooth) -> Bool {
  sawtooth.fitted(later)[0] < median(sawtooth.fitted(earlier))
}

// Returns the greatest value, apart from the top tenth of them. Those are passed over since one
// spell with a dirty light sensor would make the whole year look dusty, and every pass a failure.
fn near_top(values: [F64]) -> F64 {
  require not values.is_empty()

  values.sorted()[values.size - 1 - (values.size + 5) / 10]
}
