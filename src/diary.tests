// Simulates a year with seasons, hand washes, a storm and a fault, and holds the findings against
// what really happened.
import math { pi }
import random
import time
import ./audit { Audit, RowAudit }
import ./helpers { at, defaults, is_near, row_named }
import ./records { Records }
import ./times { format_time }

const day_count = 365

// Each robot has its own row, which it passes at 22:00.
table Robot | every_days: Int | removes: F64 {
  nightly   | 1               | 1.0
  weekly    | 7               | 1.0
  dead      | 1               | 0.0
}

type Hundredths = Int where 25 <= it <= 50
type DipPercent = Int where 0 <= it <= 4
type WashInterval = Int where 14 <= it <= 30
type FirstDay = Int where 10 <= it <= 340
type SpellDays = Int where 1 <= it <= 5

data Spell { first: FirstDay, days: SpellDays }

fn Spell.has(self, day: Int) -> Bool { @first <= day < @first + @days }

fn Spell.line(self, event: Str) -> Text {
  "{time.date(at(@first, 0))},{time.date(at(@first + @days - 1, 0))},,{event}\n"
}

// Clean rows make 100 kW, less `dip` in summer. Every row is washed at 20:00 on the eve of the
// year, and then every so many days. The storm adds 2 points of dust a day, and the fault takes a
// fifth.
data Year {
  daily_dust: Hundredths,
  dip: DipPercent,
  washes: WashInterval,
  storm: Spell,
  fault: Spell,
}

data Simulated { found: Audit, lost_kwh: Map<Text, F64> }

fn Year.simulate(self, noise: F64 = 0.0, seed: Int = 0) -> Simulated {
  var readings = "time,row,energy_kwh,sunlight_w_m2,panel_temp_c,limited\n"
  var robots = "time,robot,row\n", lost_kwh = Map<Text, F64>(), rng = random.new(seed)
  for robot in Robot.all {
    var dust = 0.0
    for day in 0..day_count {
      if day % @washes == 0 { dust = 0.0 }
      if @storm.has(day) { dust += 0.02 }
      clean_kw = 100.0 - F64(@dip) * (pi * F64(day) / F64(day_count)).sin().powi(2)
      var kw = clean_kw * (1.0 - dust) + noise * rng.normal()
      if @fault.has(day) {
        kw *= 0.8
      } else {
        lost_kwh.get_or_insert(robot.name, 0.0) += 2.0 * clean_kw * dust
      }

      for hour in 11..13 {
        readings.add("{format_time(at(day, hour))},{robot.name},{kw.to_fixed(3)},1000,25,no\n")
      }

      dust += F64(@daily_dust) / 10_000.0
      if (day + 1) % robot.every_days == 0 {
        robots.add("{format_time(at(day, 22))},{robot.name},{robot.name}\n")
        dust -= dust * robot.removes
      }
    }
  }

  var diary = "time,until,row,event\n" + @storm.line("storm") + @fault.line("fault")
  for day in 0..day_count by @washes { diary.add("{format_time(at(day - 1, 20))},,,wash\n") }
  farm = Records { readings, robots, rain: "time,rain_mm\n", diary }.parse()
  Simulated { found: audit.audit(farm, defaults), lost_kwh }
}

fn Simulated.row(self, robot: Robot) -> RowAudit { row_named(robot.name, @found) }

fn Simulated.check_ranking(self) {
  expect @row(:nightly).failures() == 0 and @row(:weekly).failures() == 0
  expect @row(:dead).failures() > 0 and @found.robots[0].robot == "dead"
}

// Returns how far a row's loss is from the truth, in points.
fn Simulated.loss_error(self, robot: Robot) -> F64 {
  loss = @row(robot).loss
  true_kwh = @lost_kwh.get(robot.name) else panic("each row is simulated")
  100.0 * (loss.lost_kwh() - true_kwh) / (F64(loss.clean_wh) / 1000.0)
}

test "with a diary, only the dead robot fails, it's credited with nothing, and the loss is real" (
  year: Year,
) {
  set_time_limit(120s)
  simulated = year.simulate()
  simulated.check_ranking()
  expect simulated.row(:dead).recoveries.all(recovery => recovery.cause == :unknown)
  for robot in Robot.all { expect is_near(simulated.loss_error(robot), 0.0, 0.2) }
}

test "noise in the levels fails no working robot" {
  year = Year {
    daily_dust: 30,
    dip: 4,
    washes: 30,
    storm: Spell { first: 91, days: 3 },
    fault: Spell { first: 200, days: 5 },
  }

  noise = each(0.25, 0.5, 1.0)
  simulated = year.simulate(noise, seed: each(0..8))
  simulated.check_ranking()
  for robot in Robot.all {
    expect is_near(simulated.loss_error(robot), 0.0, 0.1 + noise)
  }
}
