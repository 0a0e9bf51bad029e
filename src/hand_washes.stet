// What each hand wash showed.
import time
import ./farm { Period }
import ./gaps { Gap, Percent }
import ./reference { Reference }
import ./times { format_time }

// `before` is none if the wash came before the first measured day, or after the last.
pub data HandWash { during: Period, level_kw: F64?, before: Percent? }

pub fn measure(logged: [Period], reference: Reference?, gaps: [Gap]) -> List<HandWash> {
  // Each wash is listed once.
  claim result.map(wash => wash.during) == logged

  logged.map(during => HandWash {
    during,
    level_kw: reference?.level_after(during),
    before: gaps.first_where(gap => during.is_within(gap.during))?.before,
  })
}

// Returns just the date, if that's all that the diary gave.
pub fn HandWash.time_text(self) -> Text {
  if @during.start == @during.end {
    format_time(@during.start)
  } else {
    "{time.date(@during.start)}"
  }
}
