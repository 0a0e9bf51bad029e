// Turns a row's hours into one measurement for each day.
import time
import ./farm { Hour, Output, Period }
import ./profile { Profile }

// Panels are rated at this sunlight, in W/m², and this temperature.
const standard_sunlight = 1000.0
const standard_celsius = 25.0

// In dimmer light, shade and the sun's angle matter more than dust.
const least_sunlight = 200.0
const least_hours = 2

// The percentage of output that's lost for each °C.
pub type HeatLoss = F64 where 0.0 <= it <= 1.0, "must be from 0 to 1"

// `capacity_kw` is what the row would have made in standard conditions, with that day's dust on it.
pub data Day { measured: Period, capacity_kw: F64 }

// `share` is how much of its day's capacity this hour is expected to show.
data Sample { start: Moment, output: Output, share: F64 = 1.0 }

// A day's bright hours. It's measured on those in `stretch`.
data SampledDay { samples: [Sample], stretch: List<Sample>, is_limited: Bool }

// Returns the kWh that each kW of capacity makes in this hour's sunlight and heat.
pub fn yield_per_kw(output: Output, heat_loss: HeatLoss) -> F64 {
  heat_factor = 1.0 - heat_loss / 100.0 * (output.panel_celsius - standard_celsius)
  output.sunlight / standard_sunlight * heat_factor
}

// `washes` are the passes and the rain. Leaves out a day with too few bright hours. On a day with a
// limit, the hours that are left are compared with the same hours of the days with none.
pub fn measure(hours: [Hour], washes: [Period], heat_loss: HeatLoss) -> List<Day> {
  limited_dates =
    Set.of(hours.filter(hour => hour.reading is :limited).map(hour => time.date(hour.start)))
  samples = bright_samples(hours)
  var days = List<SampledDay>()
  for same_day in samples.chunks_by(sample => time.date(sample.start)) {
    whole_day = period_of(same_day)
    stretch = sunniest_stretch(same_day, washes.filter(wash => wash.interrupts(whole_day)))
    if stretch.size >= least_hours {
      is_limited = limited_dates.has(time.date(whole_day.start))
      days.push(SampledDay { samples: same_day, stretch, is_limited })
    }
  }

  profiles = if limited_dates.is_empty() { [] } else { profiles_of(days, heat_loss) }
  days.map(day => {
    compared = if day.is_limited { with_shares(day.stretch, profiles) } else { day.stretch }
    Day { measured: period_of(day.stretch), capacity_kw: capacity(compared, heat_loss) }
  })
}

// Returns what the hours make on the days with no limit, with the better guide first. An hour on
// the far side of a wash also differs from its day by the dust that was removed, but it may be all
// that there is, if a robot passes every noon.
fn profiles_of(days: [SampledDay], heat_loss: HeatLoss) -> List<Profile> {
  var measured = Profile(), far_side = Profile()
  for day in days {
    if day.is_limited { continue }
    day_kw = capacity(day.stretch, heat_loss)
    during = period_of(day.stretch)
    for sample in day.samples {
      edit chosen = if during.start <= sample.start < during.end { measured } else { far_side }
      chosen.add(sample.start, sample.capacity_kw(heat_loss) / day_kw)
    }
  }

  [measured, far_side]
}

// Returns the samples that the first helpful profile has a share for, or else all as they are.
fn with_shares(samples: [Sample], profiles: [Profile]) -> List<Sample> {
  for usual in profiles {
    known = samples.filter_map(sample => {
      some(Sample { ..sample, share: try usual.share_at(sample.start) })
    })

    if not known.is_empty() { return known }
  }

  copy samples
}

fn bright_samples(hours: [Hour]) -> List<Sample> {
  // Every sample is from an hour that wasn't limited.
  claim every sample in result {
    any hour in hours { hour.start == sample.start and hour.reading is :producing(_) }
  }

  hours.filter_map(hour => {
    :producing(output) = hour.reading else return none
    if output.sunlight < least_sunlight { return none }
    some(Sample { start: hour.start, output })
  })
}

fn period_of(samples: [Sample]) -> Period {
  require not samples.is_empty()

  Period { start: samples[0].start, end: samples[samples.size - 1].start + 1h }
}

// A day is measured on just one side of a wash, so that it never mixes dirty hours with clean
// ones, and so that every wash falls between two measurements.
fn sunniest_stretch(samples: [Sample], washes: [Period]) -> List<Sample> {
  var best = samples[..0], first = 0
  for end in 1..=samples.size {
    while first < end and washes.any(wash => wash.interrupts(period_of(samples[first..end]))) {
      first += 1
    }

    if total_sunlight(samples[first..end]) > total_sunlight(best) { best = samples[first..end] }
  }

  copy best
}

fn total_sunlight(samples: [Sample]) -> F64 { samples.sum(sample => sample.output.sunlight) }

fn Sample.kwh_per_kw(self, heat_loss: HeatLoss) -> F64 { yield_per_kw(@output, heat_loss) * @share }

fn Sample.capacity_kw(self, heat_loss: HeatLoss) -> F64 {
  @output.energy_kwh / @kwh_per_kw(heat_loss)
}

// An hour that's further than this from the day's median had a shadow or a fault.
const hour_tolerance = 0.05

fn capacity(samples: [Sample], heat_loss: HeatLoss) -> F64 {
  ratios = samples.map(sample => sample.capacity_kw(heat_loss))
  median = ratios.sorted()[ratios.size / 2]
  var energy = 0.0, per_kw = 0.0
  for i, sample in samples {
    if (ratios[i] - median).abs() <= hour_tolerance * median {
      energy += sample.output.energy_kwh
      per_kw += sample.kwh_per_kw(heat_loss)
    }
  }

  energy / per_kw
}
