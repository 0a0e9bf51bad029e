// Summaries of measurements that a few odd ones don't move.
import sorted

pub fn median(values: [F64]) -> F64 {
  require not values.is_empty()

  (sorted.quantiles(values, [0.5]) else panic("no measurement is NaN"))[0]
}
