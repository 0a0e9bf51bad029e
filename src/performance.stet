// Compares a row's days with its clean reference, and fits their sawtooth.
import time
import ./cleaning_log { CleaningLog }
import ./daily { Day }
import ./drift { Drift }
import ./farm { Diary, Row }
import ./percents
import ./reference { Reference }
import ./teeth { Sawtooth }

// `drift` is what was canceled from the days before they were compared with the reference.
// `odd_days` are the dates that were left out because dust can't explain them.
pub data Performance {
  reference: Reference?,
  drift: Drift?,
  sawtooth: Sawtooth,
  odd_days: List<time.Date>,
}

pub fn Performance.clean_kw(self) -> F64? { @reference?.last_kw() }

// Returns the capacity that clean panels would have shown on this date.
pub fn Performance.clean_kw_on(self, date: time.Date) -> F64? {
  (try @reference).kw_on(date) * (@drift?.share_on(date) else 1.0)
}

pub fn track(take measured: List<Day>, row: Row, log: CleaningLog, drift: Drift?) -> Performance {
  days = drift?.cancel(measured) else measured
  chosen = reference.choose(days, row, log)
  sawtooth = chosen.map(clean => compare(days, clean, log, row.diary)) else teeth.fit([])
  Performance { reference: chosen, drift, sawtooth, odd_days: dates_left_out(days, sawtooth) }
}

// A fit is against a single kW, but levels give each date its own. So each day is scaled by as much
// as brings its date's reference to the last level, which leaves its percentage as it was. Against
// a steady reference, the scale is 1.
fn compare(days: [Day], clean: Reference, log: CleaningLog, diary: Diary) -> Sawtooth {
  last_kw = clean.last_kw()
  scaled = days.map(day => {
    Day { ..day, capacity_kw: day.capacity_kw * (last_kw / clean.kw_on(day.date())) }
  })

  percents.fit_against(last_kw, scaled, log.cleanings(), diary)
}

fn dates_left_out(days: [Day], sawtooth: Sawtooth) -> List<time.Date> {
  kept = Set.of(sawtooth.points.map(point => time.date(point.measured.start)))
  days.map(day => day.date()).filter(date => not kept.has(date))
}
