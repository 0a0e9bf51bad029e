// Adds up the energy that dust took.
part proofs/losses

import time
import ./daily { HeatLoss }
import ./farm { Hour, Output, Reading }
import ./performance { Performance }

// `clean_wh` is what clean panels would have made in the hours that count, and `lost_wh` is the
// part of it that dust took.
pub data Loss { clean_wh: Int = 0, lost_wh: Int = 0 }

pub data DayLoss { date: time.Date, loss: Loss, limited_hours: Int, producing_hours: Int }

pub fn total(losses: [Loss]) -> Loss {
  Loss { clean_wh: losses.sum(loss => loss.clean_wh), lost_wh: losses.sum(loss => loss.lost_wh) }
}

pub fn Loss.lost_kwh(self) -> F64 { F64(@lost_wh) / 1000.0 }

// Returns none if no hour counted.
pub fn Loss.percent(self) -> F64? {
  if @clean_wh == 0 { none } else { 100.0 * F64(@lost_wh) / F64(@clean_wh) }
}

// What clean panels would have made in an hour that produced. Nothing counts on a day that no
// decline covers.
spec fn exact_clean_wh(hour: Hour, tracked: Performance, heat_loss: HeatLoss) -> Int {
  :producing(output) = hour.reading else return 0
  clean_kw = tracked.clean_kw_on(time.date(hour.start)) else return 0
  if tracked.sawtooth.line_on(time.date(hour.start)) is none { return 0 }
  clean_wh_in(output, clean_kw, heat_loss) else 0
}

// The part of that which dust took, to the nearest Wh.
spec fn exact_lost_wh(hour: Hour, tracked: Performance, heat_loss: HeatLoss) -> Int {
  line = tracked.sawtooth.line_on(time.date(hour.start)) else return 0
  dust = dust_share(line.percent_at(hour.start + 30m))
  (exact_clean_wh(hour, tracked, heat_loss) * dust + whole / 2) / whole
}

// The loss is that of the hours that weren't limited, each counted once, and of nothing else.
pub spec fn Loss.adds_up(self, hours: [Hour], tracked: Performance, heat_loss: HeatLoss) -> Bool {
  counted = hours.filter(hour => hour.reading is not :limited)
  @clean_wh == counted.sum(hour => exact_clean_wh(hour, tracked, heat_loss))
    and @lost_wh == counted.sum(hour => exact_lost_wh(hour, tracked, heat_loss))
    and 0 <= @lost_wh <= @clean_wh
}

// A row's loss on each date that has a reading, and over all of them.
pub data RowLoss { days: List<DayLoss>, total: Loss }

// There's a loss for each run of hours that share a date, and it adds up just those.
pub spec fn days_add_up(
  days: [DayLoss],
  hours: [Hour],
  tracked: Performance,
  heat_loss: HeatLoss,
) -> Bool {
  dated = hours.chunks_by(hour => time.date(hour.start))
  days.size == dated.size and every i, day in days {
    day.date == time.date(dated[i][0].start) and day.loss.adds_up(dated[i], tracked, heat_loss)
  }
}

// The dust is read from the fitted sawtooth, and not from each hour's shortfall, so that shadows
// and brief faults aren't counted.
pub fn of_row(hours: [Hour], tracked: Performance, heat_loss: HeatLoss) -> RowLoss {
  claim result.total.adds_up(hours, tracked, heat_loss)
  claim days_add_up(result.days, hours, tracked, heat_loss)

  dated = hours.chunks_by(hour => time.date(hour.start))
  days = dated.map(same_day => day_loss(same_day, tracked, heat_loss))
  daily_losses = days.map(day => day.loss)
  all = total(daily_losses)
  proof parts_add_up(hours, dated, daily_losses, all, tracked, heat_loss)
  RowLoss { days, total: all }
}

fn day_loss(same_day: [Hour], tracked: Performance, heat_loss: HeatLoss) -> DayLoss {
  claim result.date == time.date(same_day[0].start)
  claim if every hour in same_day { time.date(hour.start) == result.date } {
    result.loss.adds_up(same_day, tracked, heat_loss)
  }

  proof limited_adds_nothing(same_day, tracked, heat_loss)
  date = time.date(same_day[0].start)
  spec is_one_day = same_day.all(hour => time.date(hour.start) == date)
  var loss = Loss {}
  if tracked.clean_kw_on(date) is some(clean_kw) and tracked.sawtooth.line_on(date) is some(line) {
    hourly = same_day.map(hour => {
      hour_loss(hour.reading, clean_kw, dust_share(line.percent_at(hour.start + 30m)), heat_loss)
    })

    loss = total(hourly)
    prove if is_one_day {
      every i, hour in same_day {
        hourly[i].clean_wh == exact_clean_wh(hour, tracked, heat_loss)
      }
    }

    prove if is_one_day {
      every i, hour in same_day { hourly[i].lost_wh == exact_lost_wh(hour, tracked, heat_loss) }
    }

    prove 0 <= loss.lost_wh <= loss.clean_wh
    prove if is_one_day {
      loss.clean_wh == same_day.sum(hour => exact_clean_wh(hour, tracked, heat_loss))
    }

    prove if is_one_day {
      loss.lost_wh == same_day.sum(hour => exact_lost_wh(hour, tracked, heat_loss))
    }
  } else {
    prove if is_one_day {
      every hour in same_day { exact_lost_wh(hour, tracked, heat_loss) == 0 }
    }
  }

  DayLoss {
    date,
    loss,
    limited_hours: same_day.count(hour => hour.reading is :limited),
    producing_hours: same_day.count(hour => hour.reading is :producing(_)),
  }
}

// A share of the output, in parts of `whole`.
type Share = Int where 0 <= it <= whole

const whole = 100_000

// Doing better than the reference is no dust, and doesn't make up for other days.
fn dust_share(percent: F64) -> Share {
  ((100.0 - percent) / 100.0 * F64(whole)).round().to_int_clamped(0, whole)
}

fn hour_loss(reading: Reading, clean_kw: F64, dust: Share, heat_loss: HeatLoss) -> Loss {
  // An hour that was limited never counts as dust loss, and nor does an outage.
  claim if reading is :limited | :idle | :missing { result.lost_wh == 0 and result.clean_wh == 0 }

  // Dust never gives energy, and never takes more than there was to make.
  claim 0 <= result.lost_wh <= result.clean_wh

  :producing(output) = reading else return Loss {}
  clean_wh = clean_wh_in(output, clean_kw, heat_loss)
    else panic("readings and references are positive, and have limits")
  Loss { clean_wh, lost_wh: (clean_wh * dust + whole / 2) / whole }
}

fn clean_wh_in(output: Output, clean_kw: F64, heat_loss: HeatLoss) -> Int? {
  (1000.0 * clean_kw * daily.yield_per_kw(output, heat_loss)).round().to_int(0, Int.max_value())
}
