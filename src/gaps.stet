// The evidence from between two measured days: what was logged there, and how performance changed.
import ./cleaning_log { CleaningLog }
import ./farm { Pass, Period }
import ./teeth { Point, Sawtooth, Tooth }

// A percentage of the clean reference. Every decision is made on these exact, printed values.
pub type Percent = Decimal(2)
pub type Margin = Percent where it >= 0

// Each judged pass keeps its gap, and a long gap has many passes, so they share one list of them.
pub data Gap {
  during: Period,
  passes: Frozen<List<Pass>>,
  has_rain: Bool,
  has_hand_wash: Bool = false,
  has_storm: Bool = false,  // This is set later, from what happened to all the rows.
  is_step: Bool,            // One tooth ends here and the next begins.
  before: Percent,          // This and `after` come from the lines on each side.
  after: Percent,
  day_before: Percent,  // This and `day_after` are the single days on each side.
  day_after: Percent,
  margin: Margin,  // This is two standard errors of the gain.
}

// Across a longer gap, too much may have happened to tell what a pass did.
const longest_short_gap = 72h
const least_jump: Percent = 1.0

pub fn is_short(during: Period) -> Bool { during.end - during.start <= longest_short_gap }

pub fn Gap.is_short(self) -> Bool { is_short(@during) }

pub fn Gap.gain(self) -> Percent { @after - @before }

pub fn Gap.dust(self) -> Percent { 100.0 - @before }

pub fn Gap.is_recovery(self) -> Bool {
  // A recovery is a step up of at least one point, and at least two standard errors.
  claim result == (@is_step and @after >= @before + 1 and @after >= @before + @margin)

  @is_step and @gain() >= max(least_jump, @margin)
}

pub fn Gap.is_drop(self) -> Bool { @is_step and -@gain() >= max(least_jump, @margin) }

// The gap runs from one measured day to the next, and has what was measured on them.
pub spec fn Gap.is_measured_by(self, points: [Point]) -> Bool {
  any next in 1..points.size {
    @leads_to(points, next)
      and Percent.from_float(points[next - 1].percent, :half_even) == @day_before
      and Percent.from_float(points[next].percent, :half_even) == @day_after
  }
}

// The gap has just the passes and hand washes that were logged in it, and has rain if any fell in
// any part of it.
pub spec fn Gap.matches_logs(self, log: CleaningLog) -> Bool {
  @passes == log.passes.filter(pass => @during.start <= pass.at <= @during.end)
    and @has_rain == log.rain.any(fall => fall.start < @during.end and @during.start < fall.end)
    and @has_hand_wash
      == log.hand_washes.any(wash => @during.start <= wash.start and wash.end <= @during.end)
}

// Whether the gap ends with the measured day at `next`, and starts with the one before.
spec fn Gap.leads_to(self, points: [Point], next: Int) -> Bool {
  1 <= next < points.size
    and @during.start == points[next - 1].measured.end
    and @during.end == points[next].measured.start
}

// Whether each pass between two of the first `end` measured days is in one of the gaps.
pub spec fn hold_passes(gaps: [Gap], passes: [Pass], points: [Point], end: Int) -> Bool {
  every next in 1..min(end, points.size) {
    if passes.any(pass => points[next - 1].measured.end <= pass.at <= points[next].measured.start) {
      any gap in gaps { gap.leads_to(points, next) }
    }
  }
}

// Whether each of the teeth, apart from a row's first, follows a gap that's marked as a step.
pub spec fn hold_steps(gaps: [Gap], begun: [Tooth], points: [Point]) -> Bool {
  every tooth in begun {
    tooth.first == 0 or any gap in gaps { gap.is_step and gap.leads_to(points, tooth.first) }
  }
}

// Whether the gaps are in order with none repeated, given that the measured days are.
pub spec fn are_in_order(gaps: [Gap], points: [Point]) -> Bool {
  if every i in 1..points.size { points[i - 1].measured.start < points[i].measured.start } {
    every later in 0..gaps.size {
      every earlier in 0..later { gaps[earlier].during.end < gaps[later].during.end }
    }
  }
}

// The gaps are true to a row's measurements and logs. No pass between two measured days is missed,
// and nor is any step.
pub spec fn are_evidence(gaps: [Gap], sawtooth: Sawtooth, log: CleaningLog) -> Bool {
  (every gap in gaps {
    gap.is_measured_by(sawtooth.points) and gap.matches_logs(log)
  })
    and hold_passes(gaps, log.passes, sawtooth.points, sawtooth.points.size)
    and hold_steps(gaps, sawtooth.teeth, sawtooth.points)
    and are_in_order(gaps, sawtooth.points)
}

// Returns the gaps that hold a step, a pass or a hand wash, in order.
pub fn find(sawtooth: Sawtooth, log: CleaningLog) -> List<Gap> {
  claim are_evidence(result, sawtooth, log)

  points = sawtooth.points
  spec is_sorted = every i in 1..points.size {
    points[i - 1].measured.start < points[i].measured.start
  }

  var gaps = List<Gap>()
  for position, tooth in sawtooth.teeth {
    invariant hold_steps(gaps, sawtooth.teeth[..position], points)
    invariant are_in_order(gaps, points)
    invariant if is_sorted {
      every gap in gaps {
        position > 0
          and gap.during.end <= points[sawtooth.teeth[position - 1].end - 1].measured.start
      }
    }

    for next in max(tooth.first, 1)..tooth.end {
      invariant every gap in gaps { gap.is_measured_by(points) and gap.matches_logs(log) }

      invariant hold_passes(gaps, log.passes, points, next)
      invariant if next > max(tooth.first, 1) { hold_steps(gaps, [tooth], points) }
      invariant if is_sorted {
        every gap in gaps { gap.during.end <= points[next - 1].measured.start }
      }

      during = points[next - 1].measured.gap_to(points[next].measured)
      inside = log.passes.filter(pass => pass.during().is_within(during))
      hand_wash = log.hand_washes.first_where(wash => wash.is_within(during))
      is_step = next == tooth.first
      if inside.is_empty() and hand_wash is none and not is_step { continue }

      // Where a pass left no step, its tooth is cut there to measure how small the gain was.
      first = if is_step { sawtooth.teeth[position - 1].first } else { tooth.first }
      left = teeth.fit_line(points[first..next], sawtooth.scatter)
      right = teeth.fit_line(points[next..tooth.end], sawtooth.scatter)
      (left_at, right_at) = moments_to_compare(during, inside, hand_wash)
      gaps.push(Gap {
        during,
        passes: Frozen.of(inside),
        has_rain: log.rain.any(fall => fall.interrupts(during)),
        has_hand_wash: hand_wash is not none,
        is_step,
        before: to_percent(left.percent_at(left_at)),
        after: to_percent(right.percent_at(right_at)),
        day_before: to_percent(points[next - 1].percent),
        day_after: to_percent(points[next].percent),
        margin: to_percent(2.0 * (left.variance_at(left_at) + right.variance_at(right_at)).sqrt()),
      })
    }
  }

  gaps
}

// Both lines are carried to the same moment, so that the dust that fell during the gap isn't held
// against a robot. They aren't carried into a long gap.
fn moments_to_compare(during: Period, passes: [Pass], hand_wash: Period?) -> (Moment, Moment) {
  if not is_short(during) { return (during.start, during.end) }
  firsts = [passes.first()?.at, hand_wash?.middle()].filter_map(first => first)
  moment = firsts.min() else during.middle()
  (moment, moment)
}

fn to_percent(value: F64) -> Percent {
  Percent.from_float(value, :half_even) else panic("a line stays near its believable points")
}
