import ./helpers { at }
import ./sample

const defaults = Settings { heat_loss: 0.35, min_rain_mm: 1.0, clean_within: 2.0 }

fn hourly_rain(amounts: [Millimeters]) -> List<Rain> {
  List.filled_by(amounts.size, i => Rain {
    during: Period { start: at(0, 20 + i), end: at(0, 21 + i) },
    mm: amounts[i],
  })
}

test "a shower is added up across hours and midnight, and a drizzle washes nothing" {
  expect washing_rain(hourly_rain([0.1; 10]), 1.0).size == 10
  expect washing_rain(hourly_rain([0.1; 9]), 1.0).is_empty()
}

// The sample knows what each pass really did, so this checks every step from the CSV onward.
test "verdicts agree with what really happened, however noisy the readings are" {
  daily_noise = each(0.0, 0.0025, 0.01)
  made_up = sample.simulate(each(0..12), daily_noise)
  found = audit(made_up.records.parse(), defaults)
  for truth in made_up.passes {
    row = found.rows.first_where(other => other.name == truth.row) else panic("each row is audited")
    judged = row.passes.first_where(other => other.pass.at == truth.at) else panic("and each pass")
    if truth.dust <= 2.0 or truth.gain >= truth.dust / 2.0 { expect not judged.verdict.is_failure }
    if judged.verdict is :rained | :unmeasured { continue }
    if truth.gain >= 6.0 { expect judged.verdict == :cleaned }
    if truth.dust >= 10.0 and truth.gain == 0.0 {
      // Heavy noise now and then looks like a dust storm, which excuses the pass.
      looks_like_storm = daily_noise >= 0.01 and judged.gap is some(gap) and gap.is_drop()
      expect judged.verdict.is_failure == not looks_like_storm
    }
  }
}
