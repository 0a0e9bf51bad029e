// Returns this hour of a day, where day 0 is 1970-01-01.
pub fn at(day: Int, hour: Int) -> Moment { Moment.epoch() + 24h * day + 1h * hour }

pub fn is_near(actual: F64, expected: F64, tolerance: F64 = 0.000001) -> Bool {
  (actual - expected).abs() <= tolerance
}
