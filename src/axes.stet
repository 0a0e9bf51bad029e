// The scales that all rows share, so that their teeth can be compared by eye.
import time
import ./farm { Period }
import ./svg { right_edge }
import ./times { month_of, whole_days }

pub const plot_left = 80.0

pub data Axes { first: time.Date, last: time.Date, pixels_per_percent: F64 }

pub data Tick { x: F64, label: Text }

pub fn Axes.period(self) -> Period { whole_days(@first, @last) }

pub fn Axes.x(self, moment: Moment) -> F64 {
  period = @period()
  share = (moment - period.start).float_seconds() / (period.end - period.start).float_seconds()
  plot_left + share * (right_edge - plot_left)
}

const most_ticks = 13

// Marks days on a short chart, and months on a long one.
pub fn Axes.ticks(self) -> List<Tick> {
  day_count = time.days_between(@first, @last) + 1
  if day_count <= 7 * most_ticks {
    return thinned(@first.through(@last)).map(date => @tick(date, "{date.day} {month_of(date)}"))
  }

  months = @first.year_month().through(@last.year_month())
  starts = months.map(month => month.first_day()).filter(date => date >= @first)
  thinned(starts).map(date => @tick(date, "{month_of(date)} {date.year}"))
}

fn Axes.tick(self, date: time.Date, label: Str) -> Tick {
  Tick { x: @x(date.start_of_day()), label }
}

fn thinned(dates: [time.Date]) -> List<time.Date> {
  dates.chunks(dates.size.ceil_div(most_ticks)).map(chunk => chunk[0])
}
