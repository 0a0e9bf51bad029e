// Turns a row's hours into one measurement for each day.
import time
import ./daylight { hour_of_day }
import ./farm { Hour, Output, Period }
import ./profile { Profile }

// Panels are rated at this sunlight, in W/m², and this temperature.
const standard_sunlight = 1000.0
const standard_celsius = 25.0

const least_hours = 2

// The percentage of output that's lost for each °C.
pub type HeatLoss = F64 where 0.0 <= it <= 1.0, "must be from 0 to 1"

// `capacity_kw` is what the row would have made in standard conditions, with that day's dust on it.
pub data Day { measured: Period, capacity_kw: F64 }

// `share` is how much of its day's capacity this hour is expected to show.
data Sample { start: Moment, output: Output, share: F64 = 1.0 }

// `samples` are a day's bright hours, and it's measured on those in `stretch`. `missing` are the
// hours of the clock that should have been bright too.
data SampledDay {
  hours: [Hour],
  samples: List<Sample>,
  stretch: List<Sample>,
  is_limited: Bool = false,
  missing: List<Int> = [],
}

// Returns the kWh that each kW of capacity makes in this hour's sunlight and heat.
pub fn yield_per_kw(output: Output, heat_loss: HeatLoss) -> F64 {
  heat_factor = 1.0 - heat_loss / 100.0 * (output.panel_celsius - standard_celsius)
  output.sunlight / standard_sunlight * heat_factor
}

// `washes` are the passes and the rain. Leaves out a day with too few bright hours. Some hours do
// better than others, so the fullest days are measured first, and the hours that a part day has are
// compared with the same hours of the days that are fuller.
pub fn measure(hours: [Hour], washes: [Period], heat_loss: HeatLoss) -> List<Day> {
  days = sampled_days(hours, washes).sorted_by(day => day.shortfall())
  var measured = List<Day>(), fuller = Profile(), far_side = Profile()
  for alike in days.chunks_by(day => day.shortfall()) {
    capacities = alike.map(day => {
      compared = with_shares(day.stretch, fuller) else with_shares(day.stretch, far_side)
      capacity(compared else day.stretch, heat_loss)
    })

    for i, day in alike {
      measured.push(Day { measured: period_of(day.stretch), capacity_kw: capacities[i] })
    }

    if measured.size == days.size { break }  // No day is left to compare with these.

    // An hour on the far side of a wash also differs from its day by the dust that was removed, but
    // it may be all that there is, if a robot passes every noon.
    for i, day in alike {
      during = period_of(day.stretch)
      for sample in day.samples {
        edit chosen = if during.start <= sample.start < during.end { fuller } else { far_side }
        chosen.add(sample.start, sample.capacity_kw(heat_loss) / capacities[i])
      }
    }
  }

  measured.sorted_by(day => day.measured.start)
}

fn sampled_days(hours: [Hour], washes: [Period]) -> List<SampledDay> {
  var days = List<SampledDay>()
  for same_day in hours.chunks_by(hour => time.date(hour.start)) {
    samples = bright_samples(same_day)
    if samples.is_empty() { continue }
    whole_day = period_of(samples)
    stretch = sunniest_stretch(samples, washes.filter(wash => wash.interrupts(whole_day)))
    if stretch.size >= least_hours { days.push(SampledDay { hours: same_day, samples, stretch }) }
  }

  missing = daylight.missing_hours(days.map(day => day.hours))
  free_hours = hours_with_no_limit(days)
  for i, edit day in days {
    day.missing = missing[i]
    day.is_limited = day.hours.any(hour => {
      hour.reading is :limited and free_hours.has(hour_of_day(hour.start))
    })
  }

  days
}

// Returns the hours of the clock that are bright on some day with no limit. A limit on any other
// takes nothing that such a day could show.
fn hours_with_no_limit(days: [SampledDay]) -> Set<Int> {
  var found = Set<Int>()
  for day in days {
    if day.hours.any(hour => hour.reading is :limited) { continue }
    for sample in day.samples { found.add(hour_of_day(sample.start)) }
  }

  found
}

// A day with no limit is fuller than any that has one, and otherwise it goes by the missing hours.
fn SampledDay.shortfall(self) -> (Bool, Int) { (@is_limited, @missing.size) }

// Returns the samples that the profile has a share for, or none if there are none.
fn with_shares(samples: [Sample], usual: Profile) -> List<Sample>? {
  known = samples.filter_map(sample => {
    some(Sample { ..sample, share: try usual.share_at(sample.start) })
  })

  if known.is_empty() { none } else { known }
}

fn bright_samples(hours: [Hour]) -> List<Sample> {
  // Every sample is from an hour that wasn't limited.
  claim every sample in result {
    any hour in hours { hour.start == sample.start and hour.reading is :producing(_) }
  }

  hours.filter_map(hour => {
    :producing(output) = hour.reading else return none
    if not daylight.is_bright(output) { return none }
    some(Sample { start: hour.start, output })
  })
}

fn period_of(samples: [Sample]) -> Period {
  require not samples.is_empty()

  Period { start: samples[0].start, end: samples[samples.size - 1].start + 1h }
}

// A day is measured on just one side of a wash, so that it never mixes dirty hours with clean
// ones, and so that every wash falls between two measurements.
fn sunniest_stretch(samples: [Sample], washes: [Period]) -> List<Sample> {
  var best = samples[..0], first = 0
  for end in 1..=samples.size {
    while first < end and washes.any(wash => wash.interrupts(period_of(samples[first..end]))) {
      first += 1
    }

    if total_sunlight(samples[first..end]) > total_sunlight(best) { best = samples[first..end] }
  }

  copy best
}

fn total_sunlight(samples: [Sample]) -> F64 { samples.sum(sample => sample.output.sunlight) }

fn Sample.kwh_per_kw(self, heat_loss: HeatLoss) -> F64 { yield_per_kw(@output, heat_loss) * @share }

fn Sample.capacity_kw(self, heat_loss: HeatLoss) -> F64 {
  @output.energy_kwh / @kwh_per_kw(heat_loss)
}

// An hour that's further than this from the day's median had a shadow or a fault.
const hour_tolerance = 0.05

fn capacity(samples: [Sample], heat_loss: HeatLoss) -> F64 {
  ratios = samples.map(sample => sample.capacity_kw(heat_loss))
  median = ratios.sorted()[ratios.size / 2]
  var energy = 0.0, per_kw = 0.0
  for i, sample in samples {
    if (ratios[i] - median).abs() <= hour_tolerance * median {
      energy += sample.output.energy_kwh
      per_kw += sample.kwh_per_kw(heat_loss)
    }
  }

  energy / per_kw
}
