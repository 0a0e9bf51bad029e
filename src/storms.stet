// Finds the nights of dust storms. A storm just after a good pass can put back about as much dust
// as the robot removed, and then it only shows in the other rows.
import time
import ./gaps { Gap }

// A storm makes at least one row in this many drop.
const rows_per_drop = 5

// Takes each row's gaps, and returns the first day after each storm.
pub fn find(rows: [List<Gap>]) -> List<time.Date> {
  var drops = Map<time.Date, Int>()
  for row in rows {
    for gap in row {
      if gap.is_short() and gap.is_drop() { drops.increment(time.date(gap.during.end)) }
    }
  }

  drops.retain((_, count) => count * rows_per_drop >= rows.size)
  drops.keys()
}

pub fn mark(take row: List<Gap>, storms: [time.Date]) -> List<Gap> {
  // A gap is marked if a storm's night is in it, and nothing else about it changes.
  claim result.size == (old row).size
  claim every i, gap in result { gap == Gap { ..(old row)[i], has_storm: gap.has_storm } }
  claim every gap in result {
    gap.has_storm
      == storms.any(date => time.date(gap.during.start) < date <= time.date(gap.during.end))
  }

  for edit gap in row {
    (last_before, first_after) = (time.date(gap.during.start), time.date(gap.during.end))
    gap.has_storm = storms.any(date => last_before < date <= first_after)
  }

  row
}
