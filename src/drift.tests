import ./audit { Audit, Settings }
import ./farm { Farm }
import ./helpers { defaults, is_near, row_named, row_of }

// What the season and the light sensor do to every row's output on one day, as a percentage.
// No day is over 125% of another, which would make it an odd day.
type SharedPercent = Int where 90 <= it <= 110
type Season = List<SharedPercent> where 1 <= it.size <= 20

const day_count = 20

// The season repeats to fill the record.
fn share_on(day: Int, season: Season) -> F64 { F64(season[day % season.size]) / 100.0 }

// Three rows of 100 kW have a pass every night. Two stay clean, and one gathers 0.7 points a day.
fn audit_in(season: Season, is_rated: Bool) -> Audit {
  nights = List.filled_by(day_count - 1, day => day + 1)
  rows = [("Washed", 0.0), ("Clean", 0.0), ("Dusty", 0.7)].map(((name, daily_dust)) => {
    made = List.filled_by(day_count, day => (100.0 - daily_dust * F64(day)) * share_on(day, season))
    var row = row_of(name, made, nights)
    if is_rated { row.clean_kw = 100.0 }
    row
  })

  audit.audit(Farm { rows, rain: [] }, Settings { ..defaults, clean_row: "Washed" })
}

test "whatever all rows share with the clean row changes no day's performance, and no verdict" (
  season: Season,
  is_rated: Bool,
) {
  found = audit_in(season, is_rated)
  for steady in audit_in([100], is_rated).rows {
    row = row_named(steady.name, found)
    expect row.passes.map(judged => judged.verdict) == steady.passes.map(judged => judged.verdict)
    for day, point in steady.performance.sawtooth.points {
      expect is_near(row.performance.sawtooth.points[day].percent, point.percent)
    }
  }
}

test "in any season, the loss is what the clean row made and the dusty one didn't" (
  season: Season,
  is_rated: Bool,
) {
  lost_kwh = List.filled_by(day_count, day => 2.0 * 0.7 * F64(day) * share_on(day, season)).sum()
  found = row_named("Dusty", audit_in(season, is_rated))

  // Rounding moves each of the 40 hours by up to 1 Wh. The line also starts just above 100%, which
  // is no dust, and so doesn't make up for the 16 Wh that it puts on the second hour.
  expect is_near(found.loss.lost_kwh(), lost_kwh, 0.06)
}

test "whichever rows are rated, the clean row cancels what they share, or is refused" (
  season: Season,
  rated: [Bool; 3],
) {
  made = List.filled_by(day_count, day => 100.0 * share_on(day, season))
  rows = List.filled_by(3, i => {
    Row { ..row_of("A{i}", made, [5, 10]), clean_kw: if rated[i] { 100.0 } else { none } }
  })

  is_comparable = rated[0] or not rated.has(true)
  found = audit.audit(Farm { rows, rain: [] }, Settings { ..defaults, clean_row: "A0" }) catch _ {
    expect not is_comparable
    return
  }

  expect found.rows.all(row => row.failures() == 0 and row.loss.lost_wh == 0)
  expect is_comparable
}

type AnyKilowatts = Int where 1 <= it <= 1000
type CleanDays = List<AnyKilowatts> where 1 <= it.size <= 4

test "however the clean row is rated, some day of another row is measured, or it's refused" (
  made: CleanDays,
  rated_kw: AnyKilowatts,
) {
  washed = Row { ..row_of("Washed", made.map(kw => F64(kw))), clean_kw: F64(rated_kw) }
  farm = Farm { rows: [washed, row_of("Other", [100.0; 4])], rain: [] }
  found = audit.audit(farm, Settings { ..defaults, clean_row: "Washed" }) catch _ {
    // One day that's near the rating is enough.
    expect made.all(kw => 5 * kw < rated_kw or 4 * kw > 5 * rated_kw)
    return
  }

  expect not row_named("Other", found).performance.sawtooth.points.is_empty()
}
