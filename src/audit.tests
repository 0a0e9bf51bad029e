import ./helpers { at, is_near }
import ./sample

const defaults = Settings { heat_loss: 0.35, min_rain_mm: 1.0, clean_within: 2.0 }

fn hourly_rain(amounts: [Millimeters]) -> List<Rain> {
  List.filled_by(amounts.size, i => Rain {
    during: Period { start: at(0, 20 + i), end: at(0, 21 + i) },
    mm: amounts[i],
  })
}

test "a shower is added up across hours and midnight, and a drizzle washes nothing" {
  expect washing_rain(hourly_rain([0.1; 10]), 1.0).size == 10
  expect washing_rain(hourly_rain([0.1; 9]), 1.0).is_empty()
}

// The sample knows what each pass really did, so this checks every step from the CSV onward.
test "verdicts agree with what really happened, however noisy the readings are" {
  daily_noise = each(0.0, 0.0025, 0.01)
  made_up = sample.simulate(each(0..12), daily_noise)
  found = audit(made_up.records.parse(), defaults)
  for truth in made_up.passes {
    row = found.rows.first_where(other => other.name == truth.row) else panic("each row is audited")
    judged = row.passes.first_where(other => other.pass.at == truth.at) else panic("and each pass")
    if truth.dust <= 2.0 or truth.gain >= truth.dust / 2.0 { expect not judged.verdict.is_failure }
    if judged.verdict is :rained | :unmeasured { continue }
    if truth.gain >= 6.0 { expect judged.verdict == :cleaned }
    if truth.dust >= 10.0 and truth.gain == 0.0 {
      // Heavy noise now and then looks like a dust storm, which excuses the pass.
      looks_like_storm = daily_noise >= 0.01 and judged.gap is some(gap) and gap.is_drop()
      expect judged.verdict.is_failure == not looks_like_storm
    }
  }
}

test "the energy lost is within 5% of what dust really took" {
  made_up = sample.simulate(each(0..12))
  found = audit(made_up.records.parse(), defaults)
  expect is_near(found.rows.sum(row => row.loss.lost_kwh()) / made_up.lost_kwh, 1.0, 0.05)
}

test "what a row made in its limited hours changes no finding" {
  energy = each("0", "500", "")
  original = sample.simulate().records
  var changed = copy original
  changed.readings = original.readings.lines()
    .map(line => {
      var cells = line.split(',').list()
      if cells[5] == "true" { cells[2] = energy }
      cells.join(",")
    })
    .join("\n")
  expect audit(changed.parse(), defaults) == audit(original.parse(), defaults)
}

test "the order of the readings changes no finding" {
  original = sample.simulate().records
  lines = original.readings.lines()
  var changed = copy original
  changed.readings = "{lines[0]}\n{lines[1..].reversed().join("\n")}"
  expect audit(changed.parse(), defaults) == audit(original.parse(), defaults)
}
