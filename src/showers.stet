// Adds up the rain's records into showers, and keeps those that were big enough to wash panels.
import ./farm { Millimeters, Period, Rain }

// A record counts if enough fell within this time of it, so a shower isn't split by the hour or at
// midnight.
const shower_reach = 12h

// Whether these are the times of just the logged records that are part of a big enough shower.
pub spec fn is_washing_rain(periods: [Period], records: [Rain], min_mm: Millimeters) -> Bool {
  periods
    == records.filter(rain => is_enough(shower_of(rain, records), min_mm)).map(rain => rain.during)
}

spec fn shower_of(rain: Rain, records: [Rain]) -> [Rain] {
  records.filter(other => {
    other.during.start - rain.during.end < 12h and rain.during.start - other.during.end < 12h
  })
}

pub fn washing_rain(records: [Rain], min_mm: Millimeters) -> List<Period> {
  claim is_washing_rain(result, records, min_mm)

  records.filter(rain => is_enough(shower(rain, records), min_mm)).map(rain => rain.during)
}

fn shower(rain: Rain, records: [Rain]) -> List<Rain> {
  claim identical(result, shower_of(rain, records))

  records.filter(other => rain.during.distance_to(other.during) < shower_reach)
}

// Rounding keeps ten records of 0.1 mm from adding up to less than 1 mm.
fn is_enough(records: [Rain], min_mm: Millimeters) -> Bool {
  (records.sum(rain => rain.mm) * 1000.0).round() / 1000.0 >= min_mm
}
