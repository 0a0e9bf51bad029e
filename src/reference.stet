// Chooses what a row is taken to make when it's clean.
import time
import ./cleaning_log { CleaningLog }
import ./daily { Day }
import ./estimate
import ./farm { Period, Row }
import ./levels { Level }

// A rating or an estimate is the same on every date.
pub type Reference = steady(kw: F64) | following(Levels)

type Levels = List<Level> where not it.is_empty()

// Levels come before a rating, and a rating before an estimate. Returns none for a row with no
// rating and no measured day.
pub fn choose(days: [Day], row: Row, log: CleaningLog) -> Reference? {
  found = levels.find(days, log, row.diary)
  if not found.is_empty() { return :following(found) }
  if row.clean_kw is some(rated_kw) { return :steady(rated_kw) }
  if days.is_empty() { return none }
  :steady(estimate.clean_kw(days, log.cleanings()))
}

pub fn Reference.kw_on(self, date: time.Date) -> F64 {
  match self {
    :steady(kw) => kw
    :following(found) => levels.kw_on(found, date)
  }
}

// This is the one figure that stands for the reference in a report.
pub fn Reference.last_kw(self) -> F64 {
  match self {
    :steady(kw) => kw
    :following(found) => found[found.size - 1].kw
  }
}

// Returns the level that this hand wash gave, if it gave one.
pub fn Reference.level_after(self, hand_wash: Period) -> F64? {
  :following(found) = self else return none
  found.first_where(level => level.hand_wash == hand_wash)?.kw
}
