// Compares a row's days with its clean reference, and fits their sawtooth.
import time
import ./cleaning_log { CleaningLog }
import ./daily { Day }
import ./drift { Drift }
import ./farm { Diary, Period }
import ./gaps
import ./levels { Level }
import ./statistics { median }
import ./teeth { Point, Sawtooth, Tooth }

// `clean_kw` is the reference, which takes a rating or a measured day. `odd_days` are the dates
// that were left out because dust can't explain them. `drift` is what was canceled from the days
// before they were compared with the reference. If hand washes gave any `levels`, the reference
// follows those, and `clean_kw` is only the last.
pub data Performance {
  clean_kw: F64?,
  sawtooth: Sawtooth,
  odd_days: List<time.Date>,
  drift: Drift? = none,
  levels: List<Level> = [],
}

// Returns the capacity that clean panels would have shown on this date.
pub fn Performance.clean_kw_on(self, date: time.Date) -> F64? {
  reference_kw = if @levels.is_empty() { try @clean_kw } else { levels.kw_on(@levels, date) }
  reference_kw * (@drift?.share_on(date) else 1.0)
}

pub fn track(
  days: [Day],
  cleanings: [Period],
  rated_kw: F64? = none,
  diary: Diary = Diary {},
) -> Performance {
  if days.is_empty() {
    return Performance { clean_kw: rated_kw, sawtooth: teeth.fit([]), odd_days: [] }
  }

  clean_kw = rated_kw else estimate_clean_kw(days, cleanings)
  sawtooth = fit_against(clean_kw, days, cleanings, diary)
  kept = Set.of(sawtooth.points.map(point => time.date(point.measured.start)))
  odd_days = days.map(day => time.date(day.measured.start)).filter(date => not kept.has(date))
  Performance { clean_kw, odd_days, sawtooth }
}

// Compares each day with the reference that these levels give on its date.
pub fn track_levels(days: [Day], cleanings: [Period], found: [Level], diary: Diary) -> Performance {
  require not found.is_empty()

  last_kw = found[found.size - 1].kw
  scaled = days.map(day => {
    scale = last_kw / levels.kw_on(found, time.date(day.measured.start))
    Day { ..day, capacity_kw: day.capacity_kw * scale }
  })

  Performance { ..track(scaled, cleanings, last_kw, diary), levels: found }
}

// In a short record, a single high day isn't cut off as a tooth of its own, and tilts the line that
// it's in. It may still show that a decline began there, but not how high it began.
fn estimate_clean_kw(days: [Day], cleanings: [Period]) -> F64 {
  from_all_kw = estimate_from(days, cleanings)
  high = find_high_day(days) else {
    // A line through a step that's too small to find starts above every day that it was fitted to.
    return min(from_all_kw, days.map(day => day.capacity_kw).max() else panic("there are days"))
  }

  min(max(from_all_kw, estimate_from(high.other_days, cleanings)), high.ceiling_kw)
}

// `ceiling_kw` is the most that the other days say that the row can have made.
data HighDay { other_days: List<Day>, ceiling_kw: F64 }

// How fast dust was settling after a day is told from this many of the days that follow it.
const following_days = 4

// Returns none unless the highest day stands out from all the others. This doesn't look at the
// cleanings, so that no log can make a day seem high.
fn find_high_day(days: [Day]) -> HighDay? {
  top = try days.find_max_by(day => day.capacity_kw)
  other_days = days[..top] + days[top + 1..]
  second_kw = try other_days.map(day => day.capacity_kw).max()
  var others = to_points(days, second_kw, [], Diary {})
  highest = others.remove(top)
  usual = teeth.estimate_scatter(others, assumed_noise: teeth.least_noise)

  // The first day of a decline is rightly above all the others, by the dust that fell after it.
  // Either of the next two days can show that, in case one has a dip.
  following = others[top..].first_items(following_days)
  daily_change = min(usual.daily_change, teeth.estimate_scatter(following).daily_change)
  var ceiling = 100.0
  for next in following.first_items(2) {
    ceiling = max(ceiling, next.percent - daily_change * (next.day() - highest.day()))
  }

  if highest.percent - ceiling <= 3.0 * usual.noise { return none }
  HighDay { other_days, ceiling_kw: second_kw * ceiling / 100.0 }
}

// A cleaning only shows what clean is if it brought a recovery, or held the row flat. The others
// are left out, or a dead robot's many passes would outnumber the few days when the row was clean.
fn estimate_from(days: [Day], cleanings: [Period]) -> F64 {
  rough_kw = near_top(days.map(day => day.capacity_kw))
  logged = fit_against(rough_kw, days, cleanings)
  recovered = gaps.find(logged, CleaningLog { passes: [], rain: [], hand_washes: [] })
    .filter(gap => gap.is_recovery())
    .map(gap => gap.during)

  // This fit has no cleanings, so that logging more of them can't make a row look flat.
  flat = flat_stretches(fit_against(rough_kw, days, []))
  nightly = flat.filter(stretch => has_nightly_cleanings(stretch, logged.points))
  counted = cleanings_within(cleanings, recovered + flat)
  all_days = Period { start: days[0].measured.start, end: days[days.size - 1].measured.end }
  if counted == cleanings_within(cleanings, [all_days]) {
    return best_kw(rough_kw, logged, nightly)
  }

  // Among many cleanings that did nothing, noise gives a few a false recovery. So here, logging a
  // recovery's cleaning may raise the reference, but never lowers it.
  max(
    best_kw(rough_kw, fit_against(rough_kw, days, counted), nightly),
    best_kw(rough_kw, fit_against(rough_kw, days, cleanings_within(cleanings, flat)), nightly),
  )
}

// A tooth is flat if it has this many measured days, and doesn't clearly fall by this many points.
const least_flat_days = 14
const least_fall = 1.0

// Returns when the row stayed flat at its usual best. A flat tooth further down is only a calm
// spell on dirty panels.
fn flat_stretches(sawtooth: Sawtooth) -> List<Period> {
  usual_best = near_top(sawtooth.teeth.flat_map(tooth => sawtooth.fitted(tooth)))
  sawtooth.teeth.filter_map(tooth => {
    line = tooth.line
    start = sawtooth.points[tooth.first].measured.start
    end = sawtooth.points[tooth.end - 1].measured.end
    clear_fall = least_fall + 2.0 * (line.variance_at(start) + line.variance_at(end)).sqrt()
    is_flat = tooth.end - tooth.first >= least_flat_days
      and line.percent_at(start) - line.percent_at(end) < clear_fall
    is_at_best = usual_best - line.percent_at(start) < clear_fall
    if is_flat and is_at_best { some(Period { start, end }) } else { none }
  })
}

// A robot is nightly if it passes before this many measured days running.
const least_nights = 7

fn has_nightly_cleanings(stretch: Period, points: [Point]) -> Bool {
  points
    .filter(point => point.measured.is_within(stretch))
    .chunks_by(point => point.follows_cleaning)
    .any(run => run[0].follows_cleaning and run.size >= least_nights)
}

fn cleanings_within(cleanings: [Period], periods: [Period]) -> List<Period> {
  cleanings.filter(cleaning => periods.any(period => cleaning.is_within(period)))
}

// A row is taken to be clean when it does its best after a cleaning or a step. The very best of
// those are passed over, since one spell with a dirty light sensor would make the whole year look
// dusty, and every pass a failure. Each day counts in the `nightly` stretches, which stayed flat
// whether or not the robot came. Otherwise, the more nights it took off, the more a lucky week
// would weigh.
fn best_kw(rough_kw: F64, rough: Sawtooth, nightly: [Period]) -> F64 {
  // A tooth of a single day has nothing to confirm it.
  confirmed = rough.teeth.filter(tooth => tooth.end - tooth.first > 1)
  trusted = if confirmed.is_empty() { rough.teeth } else { confirmed }
  var peaks = List<F64>()
  for position, tooth in trusted {
    // One fall may be the end of a high spell. Any more in a row are only dust arriving, and
    // mustn't outnumber the peak that they fell from.
    is_still_falling = position >= 2
      and starts_lower(rough, trusted[position - 2], trusted[position - 1])
      and starts_lower(rough, trusted[position - 1], tooth)
    for i, point in rough.points[tooth.first..tooth.end] {
      is_held = nightly.any(stretch => point.measured.is_within(stretch))
      if point.follows_cleaning or is_held or (i == 0 and not is_still_falling) {
        peaks.push(tooth.line.percent_at(point.measured.middle()))
      }
    }
  }

  rough_kw * near_top(peaks) / 100.0
}

// Whether the later tooth starts below the middle of the earlier one.
fn starts_lower(sawtooth: Sawtooth, earlier: Tooth, later: Tooth) -> Bool {
  sawtooth.fitted(later)[0] < median(sawtooth.fitted(earlier))
}

// Returns the greatest value, apart from the top tenth of them.
fn near_top(values: [F64]) -> F64 {
  require not values.is_empty()

  values.sorted()[values.size - 1 - (values.size + 5) / 10]
}

// Outside this range, something is wrong with the row or with a sensor.
pub fn is_believable(performance: F64) -> Bool { 20.0 <= performance <= 125.0 }

fn fit_against(
  clean_kw: F64,
  days: [Day],
  cleanings: [Period],
  diary: Diary = Diary {},
) -> Sawtooth {
  believable = days.filter(day => is_believable(percent(day, clean_kw)))
  points = to_points(believable, clean_kw, cleanings, diary)
  noise = teeth.estimate_scatter(points).noise
  var kept = List<Day>()
  for i, day in believable {
    is_inner = 0 < i < points.size - 1
    if not (is_inner and is_glitch(points[i - 1], points[i], points[i + 1], noise)) {
      kept.push(day)
    }
  }

  teeth.fit(to_points(kept, clean_kw, cleanings, diary))
}

fn percent(day: Day, clean_kw: F64) -> F64 { 100.0 * day.capacity_kw / clean_kw }

fn to_points(days: [Day], clean_kw: F64, cleanings: [Period], diary: Diary) -> List<Point> {
  List.filled_by(days.size, i => {
    measured = days[i].measured
    point = Point { measured, percent: percent(days[i], clean_kw), follows_cleaning: false }
    if i == 0 { return point }
    since = days[i - 1].measured.gap_to(measured)
    Point {
      ..point,
      follows_cleaning: cleanings.any(cleaning => cleaning.is_within(since)),
      follows_hand_wash: diary.hand_washes.any(wash => wash.is_within(since)),
      follows_storm: diary.has_storm_in(since),
    }
  })
}

// A glitch is a single day that's far below or above both its neighbors, with no cleaning to
// explain the rise. It would otherwise be reported as a recovery.
fn is_glitch(before: Point, point: Point, after: Point, noise: F64) -> Bool {
  far = max(1.5, 5.0 * noise)
  if point.percent < min(before.percent, after.percent) - far { return not after.follows_cleaning }

  // No cleaning makes panels better than clean.
  point.percent > max(before.percent, after.percent) + far
    and (not point.follows_cleaning or point.percent > 100.0 + far)
}
