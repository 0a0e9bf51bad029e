// What the operators recorded. All times are on the farm's own clock, which is held as if it were
// UTC, so `time.date` gives the farm's date.

pub data Farm { rows: List<Row>, rain: List<Rain> }

// A row of panels. Its hours and its passes are in order of time, with no repeats. `clean_kw` is
// its rating, if the operators gave one.
pub data Row {
  name: Text,
  hours: List<Hour> = [],
  passes: List<Pass> = [],
  clean_kw: Kilowatts? = none,
  diary: Diary = Diary {},
}

// What the site diary says about one row. Each list is in order of time, with no repeats. A hand
// wash is a moment, or a whole day if only its date is known. Storms and faults cover whole dates.
pub data Diary {
  hand_washes: List<Period> = [],
  storms: List<Period> = [],
  faults: List<Fault> = [],
}

pub fn Diary.has_storm_in(self, during: Period) -> Bool {
  @storms.any(storm => storm.interrupts(during))
}

// `end` is none if it's not yet repaired.
pub data Fault { start: Moment, end: Moment? }

pub fn Fault.covers(self, moment: Moment) -> Bool {
  @start <= moment and not (@end is some(end) and end <= moment)
}

pub data Hour { start: Moment, reading: Reading }

// A limited hour keeps none of its numbers, so no later step can mistake them for dust.
pub type Reading = producing(Output) | limited | idle | missing

pub data Output { energy_kwh: Energy, sunlight: Sunlight, panel_celsius: Celsius }

pub data Pass { at: Moment, robot: Text }

pub data Rain { during: Period, mm: Millimeters }

pub spec fn is_in_order(rain: [Rain]) -> Bool {
  every later in 0..rain.size {
    every earlier in 0..later { rain[earlier].during.start <= rain[later].during.start }
  }
}

// The time from `start` up to `end`, which it doesn't include.
pub data Period { start: Moment, end: Moment }

// These ranges only keep out what no instrument could have measured, such as a logger's -9999.
// Meters and light sensors do read a little below zero at night.
pub type Energy = F64 where -100.0 <= it <= 1_000_000.0, "must be from -100 to 1,000,000"
pub type Kilowatts = F64 where 0.001 <= it <= 1_000_000.0, "must be from 0.001 to 1,000,000"
pub type Sunlight = F64 where -50.0 <= it <= 2000.0, "must be from -50 to 2,000"
pub type Celsius = F64 where -50.0 <= it <= 120.0, "must be from -50 to 120"
pub type Millimeters = F64 where 0.0 <= it <= 2000.0, "must be from 0 to 2,000"

pub fn Pass.during(self) -> Period { Period { start: @at, end: @at } }

pub fn Period.middle(self) -> Moment { @start + (@end - @start) / 2 }

// A period that only touches an end of the other doesn't interrupt it.
pub fn Period.interrupts(self, other: Period) -> Bool { @start < other.end and other.start < @end }

pub fn Period.is_within(self, outer: Period) -> Bool { outer.start <= @start and @end <= outer.end }

pub fn Period.gap_to(self, later: Period) -> Period { Period { start: @end, end: later.start } }

// Returns the time between the two, whichever is first. It's negative if they overlap.
pub fn Period.distance_to(self, other: Period) -> Duration {
  max(other.start - @end, @start - other.end)
}

pub fn Period.overlap(self, other: Period) -> Period? {
  if @interrupts(other) {
    Period { start: max(@start, other.start), end: min(@end, other.end) }
  } else {
    none
  }
}
