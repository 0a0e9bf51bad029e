// Ranks the robots by how little their passes recovered.
import ./gaps { Gap, Percent }
import ./verdicts { JudgedPass, Verdict }

// `removed` is the percentage of the dust that its ranked passes removed, or none if it has none.
pub data Standing { robot: Text, removed: Percent?, passes: List<JudgedPass> }

pub fn Standing.count(self, verdict: Verdict) -> Int {
  @passes.count(judged => judged.verdict == verdict)
}

pub fn Standing.failures(self) -> Int { @passes.count(judged => judged.verdict.is_failure) }

pub fn Standing.last_failure(self) -> Moment? {
  @passes.filter(judged => judged.verdict.is_failure).map(judged => judged.pass.at).max()
}

pub fn rank(passes: [JudgedPass]) -> List<Standing> {
  // A robot comes before any that removed more, and before any that couldn't be judged.
  claim every later in 0..result.size {
    every earlier in 0..later {
      if result[later].removed is some(more) {
        result[earlier].removed is some(less) and less <= more
      }
    }
  }

  var by_robot = Map<Text, List<JudgedPass>>()
  for judged in passes { by_robot.get_or_insert(judged.pass.robot, []).push(judged) }

  var standings =
    by_robot.map((robot, own) => Standing { robot, removed: dust_removed(own), passes: own })

  // The first sort only settles ties in the second.
  standings.sort_by(standing => (-standing.failures(), standing.robot[..]))
  standings.sort_by(standing => (standing.removed is none, standing.removed else 0.0))
  standings
}

fn dust_removed(passes: [JudgedPass]) -> Percent? {
  evidence: List<Gap> =
    passes.filter(judged => judged.verdict.is_ranked).filter_map(judged => judged.gap)
  if evidence.is_empty() { return none }

  // Noise can make a pass seem to remove more dust than there was, or a robot less than none.
  dust = evidence.sum(gap => max(gap.dust(), gap.gain()))
  gain = max(evidence.sum(gap => gap.gain()), 0.0)
  Percent.from_ratio(100 * gain.units, dust.units, :half_even)
    else panic("a ranked pass met dust or made a gain")
}
