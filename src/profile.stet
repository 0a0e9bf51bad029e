// What a row makes at each hour of the day, as a share of that day's capacity. Real panels do worse
// in low sun. Dust takes as much from the day as from the hour, so it doesn't change a share.
import ./times { hour_of_day }

// For each hour of the clock, the shares that were seen, in order of time.
pub type Profile { by_hour: Map<Int, List<Seen>> = Map() }

data Seen { start: Moment, share: F64 }

// An hour that makes less than this had a fault, and is nothing to compare with.
const least_share = 0.2

// A share is the median of this many days, so that a shadow on one or two of them doesn't move it.
const compared_days = 5

pub fn Profile.new() -> Profile { Profile {} }

pub fn Profile.add(edit self, start: Moment, share: F64) {
  if share < least_share { return }
  edit seen = @by_hour.get_or_insert(hour_of_day(start), [])
  seen.insert(seen.partition_point(other => other.start < start), Seen { start, share })
}

// Returns none if this hour of the clock was never seen. The seasons change a share slowly, so it
// follows a straight line from when it was last seen to when it's next seen. A step in between
// would look like a storm or a recovery.
pub fn Profile.share_at(self, start: Moment) -> F64? {
  seen = try @by_hour.get(hour_of_day(start))
  next = seen.partition_point(other => other.start < start)
  if next == 0 { return usual_share(seen, next) }
  before = usual_share(seen, next - 1)
  if next == seen.size { return before }

  last_start = seen[next - 1].start
  progress = (start - last_start).float_seconds() / (seen[next].start - last_start).float_seconds()
  before + progress * (usual_share(seen, next) - before)
}

// Returns the median of the shares that are nearest in time to this one. Between two middle ones,
// it's the higher, since a shadow only lowers a share.
fn usual_share(seen: [Seen], position: Int) -> F64 {
  start = seen[position].start
  nearby = seen[..position].last_items(compared_days) + seen[position..].first_items(compared_days)
  nearest = nearby.sorted_by(other => max(other.start - start, start - other.start))
  shares = nearest.first_items(compared_days).map(other => other.share).sorted()
  shares[shares.size / 2]
}
