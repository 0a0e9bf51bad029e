import random
import ./farm { Rain }
import ./helpers { at, defaults, is_near, row_named, row_of }
import ./sample

// The sample knows what each pass really did, so this checks every step from the CSV onward.
test "verdicts agree with what really happened, however noisy the readings are" {
  daily_noise = each(0.0, 0.0025, 0.01)
  made_up = sample.simulate(each(0..12), daily_noise)
  found = audit(made_up.records.parse(), defaults)
  for truth in made_up.passes {
    judged = row_named(truth.row, found).passes.first_where(other => other.pass.at == truth.at)
      else panic("each pass is judged")
    if truth.dust <= 2.0 or truth.gain >= truth.dust / 2.0 { expect not judged.verdict.is_failure }
    if judged.verdict is :rained | :unmeasured { continue }
    if truth.gain >= 6.0 { expect judged.verdict == :cleaned }
    if truth.dust >= 10.0 and truth.gain == 0.0 {
      // Heavy noise now and then looks like a dust storm, which excuses the pass.
      looks_like_storm = daily_noise >= 0.01 and judged.gap is some(gap) and gap.is_drop()
      expect judged.verdict.is_failure == not looks_like_storm
    }
  }
}

test "the energy lost is within 5% of what dust really took" {
  made_up = sample.simulate(each(0..12))
  found = audit(made_up.records.parse(), defaults)
  expect is_near(found.rows.sum(row => row.loss.lost_kwh()) / made_up.lost_kwh, 1.0, 0.05)
}

test "what a row made in its limited hours changes no finding" {
  energy = each("0", "500", "")
  original = sample.simulate().records
  var changed = copy original
  changed.readings = original.readings.lines()
    .map(line => {
      var cells = line.split(',').list()
      if cells[5] == "true" { cells[2] = energy }
      cells.join(",")
    })
    .join("\n")
  expect audit(changed.parse(), defaults) == audit(original.parse(), defaults)
}

test "the order of the readings changes no finding" {
  original = sample.simulate().records
  lines = original.readings.lines()
  var changed = copy original
  changed.readings = "{lines[0]}\n{lines[1..].reversed().join("\n")}"
  expect audit(changed.parse(), defaults) == audit(original.parse(), defaults)
}

// Audits an unrated row. Rain comes in the night before each of the `rained` days.
fn audit_of(capacities: [F64], passed: [Int], rained: [Int] = []) -> RowAudit {
  rain = rained.map(day => Rain { during: Period { start: at(day, 3), end: at(day, 4) }, mm: 5.0 })
  audit(Farm { rows: [row_of("A1", capacities, passed)], rain }, defaults).rows[0]
}

fn schedule(days: Int, every_days: Int = 1) -> List<Int> {
  List.filled_by((days - 1) / every_days, i => (i + 1) * every_days)
}

fn with_noise(capacities: [F64], noise_kw: F64, seed: Int) -> List<F64> {
  var rng = random.new(seed)
  capacities.map(kw => kw + noise_kw * rng.normal())
}

type UpToTen = Int where 0 <= it <= 10
type Hundredths = Int where 10 <= it <= 30
type DustyDays = Int where 20 <= it <= 60
type Interval = Int where 1 <= it <= 7

// A row of 100 kW starts out with some dust, and gathers more. It may then stay as it is in calm
// weather, or be cleaned for once and start to decline again.
data Neglect { first_dust: UpToTen, daily_dust: Hundredths, days: DustyDays, ending: Ending }
type Ending = dusty | calm(DustyDays) | cleaned(UpToTen)

fn Neglect.decline(self, from_kw: F64, days: Size) -> List<F64> {
  List.filled_by(days, day => from_kw - F64(@daily_dust * day) / 100.0)
}

fn Neglect.capacities(self) -> List<F64> {
  dusty = @decline(F64(100 - @first_dust), @days)
  match @ending {
    :dusty => dusty
    :calm(days) => dusty + List.filled(days, dusty[@days - 1])
    :cleaned(days) => dusty + @decline(100.0, 2 + days)  // A single high day isn't believed.
  }
}

test "cleanings that do nothing hide no dust" (
  neglect: Neglect,
  interval: Interval,
  is_rain: Bool,
) {
  capacities = neglect.capacities()
  days = schedule(capacities.size, interval)
  found = if is_rain { audit_of(capacities, [], days) } else { audit_of(capacities, days) }

  best_kw = capacities.max() else panic("there are days")
  expect found.performance.clean_kw() is some(clean_kw) and is_near(clean_kw, best_kw, 0.01)
  expect is_near(found.loss.lost_kwh() / capacities.sum(kw => 2.0 * (best_kw - kw)), 1.0, 0.005)
  for i, judged in found.passes {
    dust = 100.0 * (1.0 - max(capacities[days[i] - 1], capacities[days[i]]) / best_kw)
    if dust <= 2.0 { expect not judged.verdict.is_failure }
    if dust >= 4.0 { expect judged.verdict.is_failure }
  }
}

type SpellDays = Int where 5 <= it <= 15
type StormDust = Int where 0 <= it <= 4

// Dust settles at one rate for some days, and then a storm may add more, in points.
data Spell { days: SpellDays, daily_dust: Hundredths, storm: StormDust }
type Spells = List<Spell> where 1 <= it.size <= 8

test "however dust arrives, a row that started clean keeps that as its reference" (
  spells: Spells,
  interval: Interval?,
) {
  var capacities = List<F64>(), kw = 100.0
  for spell in spells {
    for _ in 0..spell.days {
      capacities.push(kw)
      kw -= F64(spell.daily_dust) / 100.0
    }

    kw -= F64(spell.storm)
  }

  found = audit_of(capacities, interval.map(nights => schedule(capacities.size, nights)) else [])

  // Two spells with much the same rate may be fitted as one line, which starts a little off.
  expect found.performance.clean_kw() is some(clean_kw) and is_near(clean_kw, 100.0, 0.5)
}

test "a year of dead passes doesn't lower the reference, even where noise looks like a recovery" {
  decline = List.filled_by(365, day => 100.0 - 0.15 * F64(day))
  capacities = with_noise(decline, each(0.25, 1.0), seed: each(0..12))
  logged_kw = audit_of(capacities, schedule(365)).performance.clean_kw() else panic("it has days")
  unlogged_kw = audit_of(capacities, []).performance.clean_kw() else panic("it has days")
  expect logged_kw >= unlogged_kw and is_near(logged_kw, 100.0, 2.0)
}

test "a high week makes no failures of the passes that hold a row flat, even if they then die" {
  high_from = each(0, 5, 26, 53)
  daily_dust = each(0.0, 0.3)
  readings = List.filled_by(100, day => {
    if high_from <= day < high_from + 7 {
      106.0
    } else {
      100.0 - daily_dust * F64(max(day - 69, 0))
    }
  })

  found = audit_of(with_noise(readings, each(0.0, 0.25, 1.0), seed: each(0..6)), schedule(100))
  expect found.performance.clean_kw() is some(clean_kw) and is_near(clean_kw, 100.0, 1.5)
  expect not found.passes[..69].any(judged => judged.verdict.is_failure)
}

test "a cleaning too small to find doesn't lift the reference, or fail a pass over clean panels" {
  capacities = List.filled_by(60, day => 100.0 - 0.1 * F64(if day < 2 { day } else { day - 2 }))
  found = audit_of(capacities, schedule(60), rained: [2])
  expect found.performance.clean_kw() is some(clean_kw) and is_near(clean_kw, 100.0)
  for i, judged in found.passes {
    if capacities[i] >= 98.0 { expect not judged.verdict.is_failure }
  }
}

// Returns the days of a year that follow a pass, if the robot takes this many nights off.
fn with_nights_off(count: Int, is_scattered: Bool, seed: Int) -> List<Int> {
  var passed = schedule(365), rng = random.new(seed + 1000)
  if is_scattered { rng.shuffle(edit passed) }
  passed.remove_range(30, 30 + count)
  passed.sorted()
}

test "however many nights a robot takes off, noise gives about what it does with seven" {
  set_time_limit(120s)
  (seed, is_scattered) = (each(0..20), each(false, true))
  capacities = with_noise([100.0; 365], 1.0, seed)
  seven = audit_of(capacities, with_nights_off(7, is_scattered, seed))
  for count in [8, 12, 30, 90, 180, 320] {
    found = audit_of(capacities, with_nights_off(count, is_scattered, seed))
    expect found.recoveries.size <= seven.recoveries.size + 4 and found.failures() == 0
    expect is_near(found.performance.sawtooth.scatter.noise, 1.0, 0.25)
    expect found.loss.percent() is some(percent) and percent < 1.0
  }
}

test "however many nights a robot takes off, its real recoveries are found" {
  set_time_limit(120s)
  (seed, is_scattered) = (each(0..5), each(false, true))
  passed = with_nights_off(each(8, 30, 180, 320), is_scattered, seed)
  dust =
    List.filled_by(365, day => 0.2 * F64(day - (passed.last_where(last => last <= day) else 0)))
  found = audit_of(with_noise(dust.map(points => 100.0 - points), 0.25, seed), passed)
  for day in passed {
    if dust[day - 1] >= 1.5 {
      expect found.recoveries.any(recovery => recovery.gap.during.end == at(day, 11))
    }
  }
}

test "a long calm after a nightly robot stops hides none of a storm's dust" {
  found = audit_of(List.filled(20, 100.0) + List.filled(300, 95.0), schedule(20))
  expect found.performance.clean_kw() is some(clean_kw) and is_near(clean_kw, 100.0)
}
