// Ranks the robots by how little their passes recovered.
import ./gaps { Gap, Percent }
import ./verdicts { JudgedPass, Tolerance, Verdict }

// `removed` is the percentage of the dust that its scored passes removed, or none if they show too
// little.
pub data Standing { robot: Text, removed: Percent?, passes: List<JudgedPass> }

pub fn Standing.count(self, verdict: Verdict) -> Int {
  @passes.count(judged => judged.verdict == verdict)
}

pub fn Standing.failures(self) -> Int { @passes.count(judged => judged.verdict.is_failure) }

pub fn Standing.scored_passes(self) -> Int { evidence_of(@passes).size }

pub fn Standing.last_failure(self) -> Moment? {
  @passes.filter(judged => judged.verdict.is_failure).map(judged => judged.pass.at).max()
}

// The evidence from each pass that counts toward a score. A storm's dust never does.
spec fn scored_gaps(passes: [JudgedPass]) -> [Gap] {
  passes
    .filter(judged => judged.verdict is :cleaned | :weak | :no_effect)
    .filter_map(judged => judged.gap)
    .filter(gap => not gap.has_storm)
}

// A score takes a tenth of the robot's passes, or one that met clearly dirty panels.
spec fn earns_score(passes: [JudgedPass], tolerance: Tolerance) -> Bool {
  scored = scored_gaps(passes)
  scored.size > 0
    and (10 * scored.size >= passes.size
      or scored.any(gap => gap.before + gap.margin + tolerance < 100))
}

// A score is the dust that was removed as a percentage of the dust that was met, to the nearest
// hundredth. A pass met at least as much as it removed.
spec fn is_score_of(score: Percent?, passes: [JudgedPass], tolerance: Tolerance) -> Bool {
  scored = scored_gaps(passes)
  percent = score else return not earns_score(passes, tolerance)
  removed = max(scored.sum(gap => gap.after.units - gap.before.units), 0)
  met = scored.sum(gap => max(10_000, gap.after.units) - gap.before.units)
  earns_score(passes, tolerance) and 2 * (percent.units * met - 10_000 * removed).abs() <= met.abs()
}

// Each robot that made a pass is listed once, with just its own passes and their score.
pub spec fn accounts_for(
  standings: [Standing],
  passes: [JudgedPass],
  tolerance: Tolerance,
) -> Bool {
  (every judged in passes {
    any standing in standings { standing.robot == judged.pass.robot }
  })
    and (every later in 0..standings.size {
      every earlier in 0..later { standings[earlier].robot != standings[later].robot }
    })
    and (every standing in standings {
      standing.passes.size > 0
        and standing.passes == passes.filter(judged => judged.pass.robot == standing.robot)
        and is_score_of(standing.removed, standing.passes, tolerance)
    })
}

// A robot comes before any that removed more, and before any that couldn't be judged.
pub spec fn is_worst_first(standings: [Standing]) -> Bool {
  every later in 0..standings.size {
    every earlier in 0..later {
      if standings[later].removed is some(more) {
        standings[earlier].removed is some(less) and less <= more
      }
    }
  }
}

// If the pass failed, it met clearly dirty panels, and not on a storm's night.
pub spec fn fails_only_on_dust(judged: JudgedPass, tolerance: Tolerance) -> Bool {
  if judged.verdict.is_failure {
    judged.gap is some(gap) and not gap.has_storm and gap.before + gap.margin + tolerance < 100
  }
}

// So one failure is enough for a score.
pub proof fn failures_are_scored(
  standings: [Standing],
  passes: [JudgedPass],
  tolerance: Tolerance,
) {
  require accounts_for(standings, passes, tolerance)
  require every judged in passes { fails_only_on_dust(judged, tolerance) }

  claim every standing in standings {
    if standing.passes.any(judged => judged.verdict.is_failure) { standing.removed is not none }
  }
}

pub fn rank(passes: [JudgedPass], tolerance: Tolerance) -> List<Standing> {
  claim accounts_for(result, passes, tolerance)
  claim is_worst_first(result)

  by_robot = passes.group_by(judged => judged.pass.robot)
  var standings = List<Standing>()
  for robot, own in by_robot {
    standings.push(Standing { robot, removed: dust_removed(own, tolerance), passes: own })
  }

  // The first sort only settles ties in the second.
  standings.sort_by(standing => (-standing.failures(), standing.robot[..]))
  standings.sort_by(standing => (standing.removed is none, standing.removed else 0.0))
  standings
}

// On a storm's night, the gain is only what's left of the robot's work.
fn evidence_of(passes: [JudgedPass]) -> List<Gap> {
  claim identical(result, scored_gaps(passes))

  passes
    .filter(judged => judged.verdict.is_scorable)
    .filter_map(judged => judged.gap)
    .filter(gap => not gap.has_storm)
}

// Unless a robot met clearly dirty panels, at least one pass in this many has to count.
const passes_per_scored = 10

fn dust_removed(passes: [JudgedPass], tolerance: Tolerance) -> Percent? {
  claim is_score_of(result, passes, tolerance)

  // However noisy the readings are, no robot removes more than all the dust, or less than none.
  claim if result is some(percent)
      and every gap in scored_gaps(passes) { gap.before < max(100, gap.after) } {
    0 <= percent <= 100
  }

  evidence = evidence_of(passes)
  if evidence.is_empty() { return none }

  // Among many passes over panels that are about clean, noise gives a few a recovery.
  is_rare = evidence.size * passes_per_scored < passes.size
  if is_rare and not evidence.any(gap => gap.dust() - gap.margin > tolerance) { return none }

  // Noise can make a pass seem to remove more dust than there was, or a robot less than none.
  dust = evidence.sum(gap => max(gap.dust(), gap.gain()))
  gain = max(evidence.sum(gap => gap.gain()), 0.0)
  share_removed(gain, dust)
}

fn share_removed(gain: Percent, dust: Percent) -> Percent {
  require dust > 0  // A scored pass met dust or made a gain.

  claim 2 * (result.units * dust.units - 10_000 * gain.units).abs() <= dust.units
  claim if 0 <= gain <= dust { 0 <= result <= 100 }

  Percent.from_ratio(100 * gain.units, dust.units, :half_even)
    else panic("no gain is more than the dust that it met")
}
