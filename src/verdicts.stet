// Judges each robot pass. Any doubt counts in the robot's favor.
import ./farm { Pass }
import ./gaps { Gap, Percent }
import ./recoveries

// A pass with a scorable verdict counts in its robot's score, unless it came on a storm's night.
pub table Verdict | label: Str      | is_failure: Bool | is_scorable: Bool {
  cleaned         | "cleaned"       | false            | true
  weak            | "weak"          | true             | true
  no_effect       | "no effect"     | true             | true
  already_clean   | "already clean" | false            | false
  rained          | "rained"        | false            | false
  unclear         | "unclear"       | false            | false
  unmeasured      | "unmeasured"    | false            | false
}

// `gap` is none if the pass came before the first measured day, or after the last.
pub data JudgedPass { pass: Pass, gap: Gap?, verdict: Verdict }

// Panels are clean if dust takes no more than this percentage of their output.
pub type Tolerance = Percent where 0 <= it <= 100, "must be from 0 to 100"

// What each verdict takes, as README.md gives it. Exactly one fits any gap.
pub spec fn Verdict.follows_from(self, gap: Gap, tolerance: Tolerance) -> Bool {
  is_close = gap.during.end - gap.during.start <= 72h
  is_dry = is_close and not gap.has_rain
  recovered = gap.is_step and gap.after >= gap.before + max(1, gap.margin)
  dropped = gap.is_step and gap.before >= gap.after + max(1, gap.margin)
  is_credited = recovered
    and not gap.has_hand_wash
    and gap.passes.size > 0
    and gap.passes.all(pass => pass.robot == gap.passes[0].robot)
  was_clean = gap.before + tolerance >= 100
  failed = not gap.has_storm
    and not gap.has_hand_wash
    and not dropped
    and max(gap.before, gap.after) + gap.margin + tolerance < 100
    and max(gap.day_before, gap.day_after) + tolerance < 100
    and gap.after - gap.before + gap.margin * 2 < 100 - gap.after

  match self {
    :unmeasured => not is_close
    :rained => is_close and gap.has_rain
    :no_effect => is_dry and failed and not recovered
    :weak => is_dry and failed and recovered
    :cleaned => is_dry and not failed and is_credited
    :already_clean => is_dry and was_clean and not is_credited
    :unclear => is_dry and not (failed or is_credited or was_clean)
  }
}

pub fn judge_passes(passes: [Pass], gaps: [Gap], tolerance: Tolerance) -> List<JudgedPass> {
  // Every pass gets one verdict.
  claim result.map(judged => judged.pass) == passes

  // A verdict always rests on the gap that the pass was made in.
  claim every judged in result {
    if judged.gap is some(gap) {
      gaps.has(gap)
        and gap.during.start <= judged.pass.at <= gap.during.end
        and judged.verdict == judge(gap, tolerance)
        and judged.verdict.follows_from(gap, tolerance)
    }
  }

  // A pass only goes without evidence if there's none, and then it's neither praised nor blamed.
  claim every judged in result {
    if judged.gap is none {
      judged.verdict is :unmeasured
        and not gaps.any(gap => gap.during.start <= judged.pass.at <= gap.during.end)
    }
  }

  passes.map(pass => {
    gap = gaps.first_where(other => pass.during().is_within(other.during))
      else return JudgedPass { pass, gap: none, verdict: :unmeasured }
    JudgedPass { pass, gap, verdict: judge(gap, tolerance) }
  })
}

// The passes in one gap can't be told apart, so they share this verdict.
fn judge(gap: Gap, tolerance: Tolerance) -> Verdict {
  claim every verdict: Verdict { verdict.follows_from(gap, tolerance) == (verdict == result) }

  // A pass over panels that were already clean is never a failure, whether it's the fitted line or
  // just the day before that shows them clean.
  claim if gap.before + tolerance >= 100 or gap.day_before + tolerance >= 100 {
    not result.is_failure
  }

  // Nor is one that left them clean, or that won back half of what dust had taken.
  claim if gap.after + tolerance >= 100 or gap.day_after + tolerance >= 100 {
    not result.is_failure
  }

  claim if gap.after - gap.before >= 100 - gap.after { not result.is_failure }

  // A robot is only praised or blamed in dry weather, between measurements at most 72 hours apart.
  claim if result.is_scorable or result.is_failure {
    not gap.has_rain and gap.during.end - gap.during.start <= 72h
  }

  // It isn't blamed for a storm's dust.
  claim if gap.has_storm { not result.is_failure }

  // It's neither praised nor blamed for a hand wash.
  claim if gap.has_hand_wash { result is :rained | :unmeasured | :already_clean | :unclear }

  // It's only praised for a recovery that's credited to it.
  claim if result is :cleaned { gap.is_recovery() and recoveries.cause_of(gap) is :robot(_) }

  // A pass that made no difference to plainly dirty panels is always exposed.
  claim if not gap.has_rain
      and not gap.has_storm
      and not gap.has_hand_wash
      and gap.during.end - gap.during.start <= 72h
      and gap.after == gap.before
      and gap.before + tolerance + gap.margin * 2 < 100
      and max(gap.day_before, gap.day_after) + tolerance < 100 {
    result is :no_effect
  }

  if not gap.is_short() { return :unmeasured }
  if gap.has_rain { return :rained }

  is_excused = gap.has_storm or gap.is_drop() or gap.has_hand_wash
  if stayed_dirty(gap, tolerance) and removed_under_half(gap) and not is_excused {
    return if gap.is_recovery() { :weak } else { :no_effect }
  }

  if gap.is_recovery() and recoveries.cause_of(gap) is :robot(_) { return :cleaned }
  if gap.dust() <= tolerance { :already_clean } else { :unclear }
}

fn stayed_dirty(gap: Gap, tolerance: Tolerance) -> Bool {
  best_line = max(gap.before, gap.after) + gap.margin
  best_day = max(gap.day_before, gap.day_after)
  100.0 - max(best_line, best_day) > tolerance
}

fn removed_under_half(gap: Gap) -> Bool { (gap.gain() + gap.margin) * 2 < gap.dust() }
