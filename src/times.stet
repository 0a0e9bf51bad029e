// Dates and times on the farm's clock, and how they're written.
import time
import ./farm { Period }

// Returns the time from the midnight that starts the first date to the one that ends the last.
pub fn whole_days(first: time.Date, last: time.Date) -> Period {
  Period { start: first.start_of_day(), end: last.start_of_day() + 24h }
}

pub fn whole_day(date: time.Date) -> Period { whole_days(date, date) }

pub fn hour_of_day(moment: Moment) -> Int { time.time_of_day(moment).hour }

// Writes a time as the files do, to the minute.
pub fn format_time(moment: Moment) -> Text {
  clock = time.time_of_day(moment)
  "{time.date(moment)} {clock.hour.zero_pad(2)}:{clock.minute.zero_pad(2)}"
}

pub fn month_of(date: time.Date) -> Text { time.month_names[date.month - 1].first_bytes(3) }

pub fn long_date(date: time.Date) -> Text { "{date.day} {month_of(date)} {date.year}" }
