// Compares a row's days with its clean reference, and fits their sawtooth.
import time
import ./daily { Day }
import ./drift { Drift }
import ./estimate
import ./farm { Diary, Period }
import ./levels { Level }
import ./percents { fit_against }
import ./teeth { Sawtooth }

// `clean_kw` is the reference, which takes a rating or a measured day. `odd_days` are the dates
// that were left out because dust can't explain them. `drift` is what was canceled from the days
// before they were compared with the reference. If hand washes gave any `levels`, the reference
// follows those, and `clean_kw` is only the last.
pub data Performance {
  clean_kw: F64?,
  sawtooth: Sawtooth,
  odd_days: List<time.Date>,
  drift: Drift? = none,
  levels: List<Level> = [],
}

// Returns the capacity that clean panels would have shown on this date.
pub fn Performance.clean_kw_on(self, date: time.Date) -> F64? {
  reference_kw = if @levels.is_empty() { try @clean_kw } else { levels.kw_on(@levels, date) }
  reference_kw * (@drift?.share_on(date) else 1.0)
}

pub fn track(
  days: [Day],
  cleanings: [Period],
  rated_kw: F64? = none,
  diary: Diary = Diary {},
) -> Performance {
  if days.is_empty() {
    return Performance { clean_kw: rated_kw, sawtooth: teeth.fit([]), odd_days: [] }
  }

  clean_kw = rated_kw else estimate.clean_kw(days, cleanings)
  sawtooth = fit_against(clean_kw, days, cleanings, diary)
  kept = Set.of(sawtooth.points.map(point => time.date(point.measured.start)))
  odd_days = days.map(day => time.date(day.measured.start)).filter(date => not kept.has(date))
  Performance { clean_kw, odd_days, sawtooth }
}

// Compares each day with the reference that these levels give on its date.
pub fn track_levels(days: [Day], cleanings: [Period], found: [Level], diary: Diary) -> Performance {
  require not found.is_empty()

  last_kw = found[found.size - 1].kw
  scaled = days.map(day => {
    scale = last_kw / levels.kw_on(found, time.date(day.measured.start))
    Day { ..day, capacity_kw: day.capacity_kw * scale }
  })

  Performance { ..track(scaled, cleanings, last_kw, diary), levels: found }
}
