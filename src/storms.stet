// Finds the nights of dust storms. A storm just after a good pass can put back about as much dust
// as the robot removed, and then it only shows in the other rows.
import time
import ./farm { Period }
import ./gaps { Gap }
import ./teeth { Point }

// A storm makes at least one row in this many drop, of those that were measured around its night.
const rows_per_drop = 5

// Takes each row's gaps and its measured days, and returns the first day after each storm.
pub fn find(evidence: [List<Gap>], measured: [List<Point>]) -> List<time.Date> {
  var drops = Map<time.Date, Int>(), witnesses = Map<time.Date, Int>()
  for row in evidence {
    for gap in row {
      if gap.is_drop() { count_nights(edit drops, gap.during) }
    }
  }

  for points in measured {
    for next in 1..points.size {
      count_nights(edit witnesses, points[next - 1].measured.gap_to(points[next].measured))
    }
  }

  drops.retain((date, count) => {
    count * rows_per_drop >= (witnesses.get(date) else panic("a drop is between measured days"))
  })

  drops.keys()
}

// Counts each night of a short gap, by the date that follows it, since a storm may have come in
// any.
fn count_nights(edit counts: Map<time.Date, Int>, during: Period) {
  if not gaps.is_short(during) { return }
  for date in time.date(during.start).through(time.date(during.end))[1..] { counts.increment(date) }
}

// `found` are the dates that `find` gave, and `logged` are this row's storms in the diary.
pub fn mark(take row: List<Gap>, found: [time.Date], logged: [Period]) -> List<Gap> {
  // A gap is marked if it has a found storm's night, or any part of a logged storm, and nothing
  // else about it changes.
  claim result.size == (old row).size
  claim every i, gap in result { gap == Gap { ..(old row)[i], has_storm: gap.has_storm } }
  claim every gap in result {
    gap.has_storm
      == (found.any(date => time.date(gap.during.start) < date <= time.date(gap.during.end))
        or logged.any(storm => storm.start < gap.during.end and gap.during.start < storm.end))
  }

  for edit gap in row {
    (last_before, first_after) = (time.date(gap.during.start), time.date(gap.during.end))
    gap.has_storm = found.any(date => last_before < date <= first_after)
      or logged.any(storm => storm.interrupts(gap.during))
  }

  row
}
