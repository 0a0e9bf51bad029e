// Adds up the energy that dust took.
import time
import ./daily { HeatLoss }
import ./farm { Hour, Period, Reading }
import ./performance { Performance }

// `clean_wh` is what clean panels would have made in the hours that count, and `lost_wh` is the
// part of it that dust took.
pub data Loss { clean_wh: Int = 0, lost_wh: Int = 0 }

pub data DayLoss { date: time.Date, loss: Loss, limited_hours: Int, producing_hours: Int }

pub fn total(losses: [Loss]) -> Loss {
  Loss { clean_wh: losses.sum(loss => loss.clean_wh), lost_wh: losses.sum(loss => loss.lost_wh) }
}

pub fn Loss.lost_kwh(self) -> F64 { F64(@lost_wh) / 1000.0 }

// Returns none if no hour counted.
pub fn Loss.percent(self) -> F64? {
  if @clean_wh == 0 { none } else { 100.0 * F64(@lost_wh) / F64(@clean_wh) }
}

// Returns a loss for each date that has a reading. The dust is read from the fitted sawtooth, and
// not from each hour's shortfall, so that shadows and brief faults aren't counted.
pub fn by_day(hours: [Hour], tracked: Performance, heat_loss: HeatLoss) -> List<DayLoss> {
  hours.chunks_by(hour => time.date(hour.start)).map(same_day => {
    date = time.date(same_day[0].start)
    var loss = Loss {}
    if tracked.clean_kw is some(clean_kw) and tracked.sawtooth.line_on(date) is some(line) {
      hourly = same_day.map(hour => {
        hour_loss(hour.reading, clean_kw, dust_share(line.percent_at(hour.start + 30m)), heat_loss)
      })

      loss = total(hourly)
    }

    DayLoss {
      date,
      loss,
      limited_hours: same_day.count(hour => hour.reading is :limited),
      producing_hours: same_day.count(hour => hour.reading is :producing(_)),
    }
  })
}

// A share of the output, in parts of `whole`.
type Share = Int where 0 <= it <= whole

const whole = 100_000

// Doing better than the reference is no dust, and doesn't make up for other days.
fn dust_share(percent: F64) -> Share {
  ((100.0 - percent) / 100.0 * F64(whole)).round().to_int_clamped(0, whole)
}

fn hour_loss(reading: Reading, clean_kw: F64, dust: Share, heat_loss: HeatLoss) -> Loss {
  // An hour that was limited never counts as dust loss, and nor does an outage.
  claim if reading is :limited | :idle | :missing { result.lost_wh == 0 and result.clean_wh == 0 }

  // Dust never gives energy, and never takes more than there was to make.
  claim 0 <= result.lost_wh <= result.clean_wh

  :producing(output) = reading else return Loss {}
  clean_wh = (1000.0 * clean_kw * daily.yield_per_kw(output, heat_loss)).round()
      .to_int(0, Int.max_value())
    else panic("readings and references are positive, and have limits")
  Loss { clean_wh, lost_wh: (clean_wh * dust + whole / 2) / whole }
}
