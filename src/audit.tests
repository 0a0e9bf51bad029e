import ./helpers { at }

fn hourly_rain(amounts: [Millimeters]) -> List<Rain> {
  List.filled_by(amounts.size, i => Rain {
    during: Period { start: at(0, 20 + i), end: at(0, 21 + i) },
    mm: amounts[i],
  })
}

test "a shower is added up across hours and midnight, and a drizzle washes nothing" {
  expect washing_rain(hourly_rain([0.1; 10]), 1.0).size == 10
  expect washing_rain(hourly_rain([0.1; 9]), 1.0).is_empty()
}
