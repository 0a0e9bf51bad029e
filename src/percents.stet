// Turns days into percentages of a given kW, and fits their sawtooth.
import ./daily { Day }
import ./farm { Diary, Period }
import ./teeth { Point, Sawtooth }

// Outside this range, something is wrong with the row or with a sensor.
pub fn is_believable(performance: F64) -> Bool { 20.0 <= performance <= 125.0 }

// Leaves out the odd days, which dust can't explain.
pub fn fit_against(
  clean_kw: F64,
  days: [Day],
  cleanings: [Period],
  diary: Diary = Diary {},
) -> Sawtooth {
  believable = days.filter(day => is_believable(percent(day, clean_kw)))
  points = to_points(believable, clean_kw, cleanings, diary)
  noise = teeth.estimate_scatter(points).noise
  var kept = List<Day>()
  for i, day in believable {
    is_inner = 0 < i < points.size - 1
    if not (is_inner and is_glitch(points[i - 1], points[i], points[i + 1], noise)) {
      kept.push(day)
    }
  }

  teeth.fit(to_points(kept, clean_kw, cleanings, diary))
}

fn percent(day: Day, clean_kw: F64) -> F64 { 100.0 * day.capacity_kw / clean_kw }

pub fn to_points(days: [Day], clean_kw: F64, cleanings: [Period], diary: Diary) -> List<Point> {
  List.filled_by(days.size, i => {
    measured = days[i].measured
    point = Point { measured, percent: percent(days[i], clean_kw), follows_cleaning: false }
    if i == 0 { return point }
    since = days[i - 1].measured.gap_to(measured)
    Point {
      ..point,
      follows_cleaning: cleanings.any(cleaning => cleaning.is_within(since)),
      follows_hand_wash: diary.hand_washes.any(wash => wash.is_within(since)),
      follows_storm: diary.has_storm_in(since),
    }
  })
}

// A glitch is a single day that's far below or above both its neighbors, with no cleaning to
// explain the rise. It would otherwise be reported as a recovery.
fn is_glitch(before: Point, point: Point, after: Point, noise: F64) -> Bool {
  far = max(1.5, 5.0 * noise)
  if point.percent < min(before.percent, after.percent) - far { return not after.follows_cleaning }

  // No cleaning makes panels better than clean.
  point.percent > max(before.percent, after.percent) + far
    and (not point.follows_cleaning or point.percent > 100.0 + far)
}
