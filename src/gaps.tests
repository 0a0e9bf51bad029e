import ./helpers { at, daily_points }

// Twenty days that each lose half a point, with a pass at midnight before day 10, which gains this.
fn gaps_with(gain: F64, rain: [Period] = []) -> List<Gap> {
  percents = List.filled_by(20, day => 100.0 - 0.5 * F64(day) + (if day < 10 { 0.0 } else { gain }))
  passes = [Pass { at: at(10, 0), robot: "R" }]
  find(teeth.fit(daily_points(percents, cleaned: [10])), CleaningLog {
    passes,
    rain,
    hand_washes: [],
  })
}

test "both sides are measured at the moment of the pass" {
  [gap] = gaps_with(gain: 4.0) else panic("there's one step")
  expect (gap.before, gap.after, gap.day_before, gap.day_after) == (95.25, 99.25, 95.5, 99.0)
  expect gap.is_recovery() and gap.passes.size == 1
}

test "a pass that changed nothing still has its evidence" {
  [gap] = gaps_with(gain: 0.0) else panic("there's one pass")
  expect gap.gain() == 0.0 and gap.dust() == 4.75 and not gap.is_step
}

test "a recovery is a rise of at least one point" {
  expect gaps_with(gain: 1.0)[0].is_recovery()
  expect not gaps_with(gain: each(0.99, -5.0))[0].is_recovery()
}

test "only rain inside the gap counts" {
  day = each(9, 10, 11)
  rain = [Period { start: at(day, 3), end: at(day, 4) }]
  expect gaps_with(gain: 4.0, rain: rain)[0].has_rain == (day == 10)
}

test "rain counts if any of it fell in the gap" {
  end = each(16, 17)
  rain = [Period { start: at(9, 15), end: at(9, end) }]
  expect gaps_with(gain: 4.0, rain: rain)[0].has_rain == (end == 17)
}

test "each night is listed once and in order, however many passes and steps it has" {
  percents = List.filled_by(20, day => 100.0 - F64(day % 5))
  passes = [at(3, 1), at(3, 2), at(5, 1), at(5, 2), at(6, 1)].map(moment => Pass {
    at: moment,
    robot: "R",
  })

  found = find(teeth.fit(daily_points(percents)), CleaningLog { passes, rain: [], hand_washes: [] })
  expect found.map(gap => gap.during.end) == [3, 5, 6, 10, 15].map(day => at(day, 8))
  expect found.map(gap => gap.is_step) == [false, true, false, true, true]
}

test "the lines aren't carried into a long gap" {
  points = daily_points(List.filled_by(40, day => 100.0 - 0.5 * F64(day)))
  passes = [Pass { at: at(20, 0), robot: "R" }]
  found =
    find(teeth.fit(points[..10] + points[30..]), CleaningLog { passes, rain: [], hand_washes: [] })
  [gap] = found else panic("there's one pass")
  expect (gap.before, gap.after, gap.is_recovery()) == (95.42, 85.08, false)
}

test "a hand wash has its evidence, which is read at the night's first pass or wash" {
  sawtooth = teeth.fit(daily_points(List.filled_by(20, day => 100.0 - 2.4 * F64(day))))
  wash = Period { start: at(9, 20), end: at(9, 20) }
  (hours, before) = each((List<Int>(), 77.6), ([22], 77.6), ([18, 22], 77.8))
  passes = hours.map(hour => Pass { at: at(9, hour), robot: "R" })
  [gap] = find(sawtooth, CleaningLog { passes, rain: [], hand_washes: [wash] })
    else panic("there's one night with anything in it")
  expect gap.has_hand_wash and "{gap.before}" == before.to_fixed(2)
}
