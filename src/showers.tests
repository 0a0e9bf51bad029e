import ./helpers { at }

fn hourly_rain(amounts: [Millimeters]) -> List<Rain> {
  List.filled_by(amounts.size, i => Rain {
    during: Period { start: at(0, 20 + i), end: at(0, 21 + i) },
    mm: amounts[i],
  })
}

test "a shower is added up across hours and midnight, and a drizzle washes nothing" {
  expect washing_rain(hourly_rain([0.1; 10]), 1.0).size == 10
  expect washing_rain(hourly_rain([0.1; 9]), 1.0).is_empty()
}

type RainHour = Int where 0 <= it < 96
type Tenths = Int where 1 <= it <= 9

// Adds up the rain that fell in each of these hours, in records that are `span` hours long.
fn logged_by(span: Int, fell: [(RainHour, Tenths)]) -> List<Rain> {
  List.filled_by(96 / span, i => i).filter_map(i => {
    tenths = fell.filter(((hour, _)) => hour / span == i).sum(((_, amount)) => amount)
    during = Period { start: at(0, i * span), end: at(0, (i + 1) * span) }
    if tenths == 0 { none } else { some(Rain { during, mm: F64(tenths) / 10.0 }) }
  })
}

test "rain that washes when it's logged by the hour still does by the date" (
  fell: List<(RainHour, Tenths)>,
) {
  dated = washing_rain(logged_by(24, fell), 1.0)
  for hour in washing_rain(logged_by(1, fell), 1.0) { expect dated.any(day => hour.is_within(day)) }
}
