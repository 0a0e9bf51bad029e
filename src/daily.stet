// Turns a row's hours into one measurement for each day.
import time
import ./daylight
import ./farm { Hour, Output, Period }
import ./profile { Profile }
import ./times { hour_of_day }

// Panels are rated at this sunlight, in W/m², and this temperature.
const standard_sunlight = 1000.0
const standard_celsius = 25.0

const least_hours = 2

// The percentage of output that's lost for each °C.
pub type HeatLoss = F64 where 0.0 <= it <= 1.0, "must be from 0 to 1"

// `capacity_kw` is what the row would have made in standard conditions, with that day's dust on it.
pub data Day { measured: Period, capacity_kw: F64 }

pub fn Day.date(self) -> time.Date { time.date(@measured.start) }

// A bright hour. `kwh_per_kw` is what each kW of its day's capacity is expected to make in it.
data Sample { start: Moment, clock_hour: Int, sunlight: F64, energy_kwh: F64, kwh_per_kw: F64 }

// `samples` are a day's bright hours, and it's measured on those in `stretch`.
data SampledDay { hours: [Hour], samples: List<Sample>, stretch: List<Sample> }

// A day, with what the row's other days show that it lacks. `missing` are the hours of the clock
// that should have been bright too.
data GradedDay { sampled: SampledDay, missing: List<Int>, shortfall: Shortfall }

// The day with the lesser shortfall is the fuller one, going by these fields in order. A limit only
// counts if it took an hour that's bright on some day with no limit. An hour is absent if it's
// missing, or on the far side of a cleaning.
data Shortfall { limit_took_an_hour: Bool, absent_hours: Int }

Shortfall is Ordered

fn Shortfall.is_whole_day(self) -> Bool { not @limit_took_an_hour and @absent_hours == 0 }

// Returns the kWh that each kW of capacity makes in this hour's sunlight and heat.
pub fn yield_per_kw(output: Output, heat_loss: HeatLoss) -> F64 {
  heat_factor = 1.0 - heat_loss / 100.0 * (output.panel_celsius - standard_celsius)
  output.sunlight / standard_sunlight * heat_factor
}

// `cleanings` are the passes, the washing rain and the hand washes. Leaves out a day with too few
// bright hours. Some hours do better than others, so the fullest days are measured first, and the
// hours that a part day has are compared with the same hours of the days that are fuller.
pub fn measure(hours: [Hour], cleanings: [Period], heat_loss: HeatLoss) -> List<Day> {
  days = graded(sampled_days(hours, cleanings, heat_loss))
  groups = days.sorted_by(day => day.shortfall).chunks_by(day => day.shortfall)
  var measured = List<Day>(), guides = Guides { days }
  for position, alike in groups {
    found = alike.map(day => guides.measure(day))
    is_last = position == groups.size - 1
    if not is_last { guides.learn_from(alike, found) }
    measured += found
  }

  measured.sorted_by(day => day.measured.start)
}

// What a part day is compared with: the `fuller` days that were measured before it, or else a
// `guess` from all the row's `days`. That's slow and seldom needed, so it's none until it is.
type Guides { days: [GradedDay], fuller: Profile = Profile(), guess: Profile? = none }

fn Guides.measure(edit self, day: GradedDay) -> Day {
  stretch = day.sampled.stretch
  compared = if day.shortfall.is_whole_day() { none } else { @compare(stretch) }
  Day { measured: period_of(stretch), capacity_kw: capacity(compared else stretch) }
}

// Returns the samples with their usual shares, or none if nothing is known about their hours.
fn Guides.compare(edit self, samples: [Sample]) -> List<Sample>? {
  if with_shares(samples, @fuller) is some(compared) { return compared }
  guess = @guess.take() else guess_profile(@days)
  compared = with_shares(samples, guess)
  @guess = guess
  compared
}

// An hour on the far side of a cleaning is no guide, since it had other dust.
fn Guides.learn_from(edit self, days: [GradedDay], measured: [Day]) {
  for i, day in days {
    add_shares(edit @fuller, day.sampled.stretch, measured[i].capacity_kw)
  }
}

// This is for a part day that has no fuller one to compare with, as when a robot passes every noon.
// Each day is pieced together, from both sides of its cleanings and from other days. So however its
// two sides usually differ is put down to the sun, and not to the cleaning.
fn guess_profile(days: [GradedDay]) -> Profile {
  var usual = Profile()
  if days.size == 1 { return usual }  // One day can't show what's usual.
  for i, day in days {
    if day.shortfall.limit_took_an_hour { continue }
    samples = day.sampled.samples
    borrowed = day.missing.filter_map(clock_hour => borrow_hour(clock_hour, days, i))
    add_shares(edit usual, samples, capacity(samples + borrowed))
  }

  usual
}

// Returns what the day at `position` would have made in a missing hour. That's told by the nearest
// day that has the hour, and has some of this day's hours to scale it by.
fn borrow_hour(clock_hour: Int, days: [GradedDay], position: Int) -> Sample? {
  own = days[position].sampled.samples
  for distance in 1..days.size {
    for near in [position - distance, position + distance] {
      other = (days.get(near) else continue).sampled
      lent = other.samples.first_where(sample => sample.clock_hour == clock_hour) else continue
      common = at_hours_of(other.samples, own)
      if common.is_empty() { continue }
      scale = capacity(at_hours_of(own, common)) / capacity(common)
      return Sample { ..lent, energy_kwh: lent.energy_kwh * scale }
    }
  }

  none
}

fn at_hours_of(samples: [Sample], others: [Sample]) -> List<Sample> {
  samples.filter(sample => others.any(other => other.clock_hour == sample.clock_hour))
}

fn add_shares(edit usual: Profile, samples: [Sample], day_kw: F64) {
  for sample in samples { usual.add(sample.start, sample.capacity_kw() / day_kw) }
}

fn sampled_days(hours: [Hour], cleanings: [Period], heat_loss: HeatLoss) -> List<SampledDay> {
  var days = List<SampledDay>()
  for same_day in hours.chunks_by(hour => time.date(hour.start)) {
    samples = bright_samples(same_day, heat_loss)
    if samples.is_empty() { continue }
    whole_day = period_of(samples)
    stretch =
      sunniest_stretch(samples, cleanings.filter(cleaning => cleaning.interrupts(whole_day)))
    if stretch.size >= least_hours { days.push(SampledDay { hours: same_day, samples, stretch }) }
  }

  days
}

fn graded(take days: List<SampledDay>) -> List<GradedDay> {
  missing = daylight.missing_hours(days.map(day => day.hours))
  free_hours = hours_with_no_limit(days)
  var found = List<GradedDay>()
  for i, day in take days {
    shortfall = Shortfall {
      limit_took_an_hour: day.hours.any(hour => {
        hour.reading is :limited and free_hours.has(hour_of_day(hour.start))
      }),
      absent_hours: missing[i].size + day.samples.size - day.stretch.size,
    }

    found.push(GradedDay { sampled: day, missing: missing[i], shortfall })
  }

  found
}

// Returns the hours of the clock that are bright on some day with no limit. A limit on any other
// takes nothing that such a day could show.
fn hours_with_no_limit(days: [SampledDay]) -> Set<Int> {
  var found = Set<Int>()
  for day in days {
    if day.hours.any(hour => hour.reading is :limited) { continue }
    for sample in day.samples { found.add(sample.clock_hour) }
  }

  found
}

// Returns the samples that the profile has a share for, or none if there are none.
fn with_shares(samples: [Sample], usual: Profile) -> List<Sample>? {
  known = samples.filter_map(sample => {
    some(Sample { ..sample, kwh_per_kw: sample.kwh_per_kw * (try usual.share_at(sample.start)) })
  })

  if known.is_empty() { none } else { known }
}

fn bright_samples(hours: [Hour], heat_loss: HeatLoss) -> List<Sample> {
  // Every sample is from an hour that wasn't limited.
  claim every sample in result {
    any hour in hours { hour.start == sample.start and hour.reading is :producing(_) }
  }

  hours.filter_map(hour => {
    :producing(output) = hour.reading else return none
    if not daylight.is_bright(output) { return none }
    some(Sample {
      start: hour.start,
      clock_hour: hour_of_day(hour.start),
      sunlight: output.sunlight,
      energy_kwh: output.energy_kwh,
      kwh_per_kw: yield_per_kw(output, heat_loss),
    })
  })
}

fn period_of(samples: [Sample]) -> Period {
  require not samples.is_empty()

  Period { start: samples[0].start, end: samples[samples.size - 1].start + 1h }
}

// A day is measured on just one side of a cleaning, so that it never mixes dirty hours with clean
// ones, and so that every cleaning falls between two measurements.
fn sunniest_stretch(samples: [Sample], cleanings: [Period]) -> List<Sample> {
  var best = samples[..0], first = 0
  for end in 1..=samples.size {
    while first < end
        and cleanings.any(cleaning => cleaning.interrupts(period_of(samples[first..end]))) {
      first += 1
    }

    if total_sunlight(samples[first..end]) > total_sunlight(best) { best = samples[first..end] }
  }

  copy best
}

fn total_sunlight(samples: [Sample]) -> F64 { samples.sum(sample => sample.sunlight) }

fn Sample.capacity_kw(self) -> F64 { @energy_kwh / @kwh_per_kw }

// An hour that's further than this from the day's median had a shadow or a fault.
const hour_tolerance = 0.05

fn capacity(samples: [Sample]) -> F64 {
  ratios = samples.map(sample => sample.capacity_kw())
  median = ratios.sorted()[ratios.size / 2]
  var energy = 0.0, per_kw = 0.0
  for i, sample in samples {
    if (ratios[i] - median).abs() <= hour_tolerance * median {
      energy += sample.energy_kwh
      per_kw += sample.kwh_per_kw
    }
  }

  energy / per_kw
}
