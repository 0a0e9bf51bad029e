// What each hand wash showed.
import time
import ./farm { Period }
import ./gaps { Gap, Percent }
import ./levels { Level }
import ./times { format_time }

// `before` is none if the wash came before the first measured day, or after the last.
pub data HandWash { during: Period, level_kw: F64?, before: Percent? }

pub fn measure(logged: [Period], levels: [Level], gaps: [Gap]) -> List<HandWash> {
  // Each wash is listed once.
  claim result.map(wash => wash.during) == logged

  logged.map(during => HandWash {
    during,
    level_kw: levels.first_where(level => level.hand_wash == during)?.kw,
    before: gaps.first_where(gap => during.is_within(gap.during))?.before,
  })
}

// Returns just the date, if that's all that the diary gave.
pub fn HandWash.time_text(self) -> Text {
  if @during.start == @during.end {
    format_time(@during.start)
  } else {
    "{time.date(@during.start)}"
  }
}
