// Makes up four months at a small desert farm, to try the program on. Since it knows how dusty
// the panels really were, the tests also hold the findings against it.
import math { pi }
import random
import time
import ./records { Records }
import ./times { format_time }

// A robot removes `removes` of the dust, until the day that it breaks.
table Robot | label: Str | every_days: Int | removes: F64 | breaks_on: Int? {
  falcon    | "Falcon"   | 10              | 0.97         | none
  ibex      | "Ibex"     | 4               | 0.95         | none
  oryx      | "Oryx"     | 9               | 0.96         | 52
  gazelle   | "Gazelle"  | 11              | 0.25         | none
}

// `dusting` is the share of its output that a row loses in a day. A crew that kept no log washes
// it on the day `hand_washed_on`.
data RowPlan { name: Str, robot: Robot, clean_kw: F64, dusting: F64, hand_washed_on: Int? = none }

const row_plans = [
  RowPlan { name: "A1", robot: :falcon, clean_kw: 52.0, dusting: 0.0045 },
  RowPlan { name: "A2", robot: :falcon, clean_kw: 51.4, dusting: 0.0038 },
  RowPlan { name: "B1", robot: :ibex, clean_kw: 48.0, dusting: 0.0036 },
  RowPlan { name: "C1", robot: :oryx, clean_kw: 52.3, dusting: 0.0034 },
  RowPlan { name: "C2", robot: :oryx, clean_kw: 50.9, dusting: 0.0037, hand_washed_on: 97 },
  RowPlan { name: "D1", robot: :gazelle, clean_kw: 49.5, dusting: 0.0042 },
]

const first_date = time.Date { year: 2026, month: 2, day: 1 }
const day_count = 120

table storm_dust(day: Int) -> F64 {
  26   => 0.06
  84   => 0.045
  else => 0.0
}

table rain_mm(day: Int) -> F64 {
  12   => 4.0
  46   => 9.5
  105  => 0.3
  else => 0.0
}

// The grid limits the farm at midday on Fridays, and for five whole days in April.
fn is_limited(day: Int, hour: Int) -> Bool {
  (day % 7 == 5 and 11 <= hour <= 13) or 68 <= day <= 72
}

pub data Sample { records: Records, passes: List<TruePass>, lost_kwh: F64 }

// The percentages of output that dust really took before a pass, and that the pass gave back.
pub data TruePass { row: Text, at: Moment, dust: F64, gain: F64 }

// `daily_noise` is the standard deviation of the error that a day's readings share.
pub fn simulate(seed: Int = 1, daily_noise: F64 = 0.0025) -> Sample {
  var sample = Sample {
    records: Records {
      readings: "time,row,energy_kwh,sunlight_w_m2,panel_temp_c,limited\n",
      robots: "time,robot,row\n",
      rain: "time,rain_mm\n",
    },
    passes: [],
    lost_kwh: 0.0,
  }

  var rng = random.new(seed)
  skies = List.filled_by(day_count, _ => 1.0 - 0.35 * rng.float().powi(3))
  for day in 0..day_count {
    if rain_mm(day) > 0.0 {
      sample.records.rain.add("{format_time(at(day, 3))},{rain_mm(day)}\n")
    }
  }

  for position, plan in row_plans {
    var dust = 0.0
    for day, sky in skies {
      if rain_mm(day) >= 1.0 or plan.hand_washed_on == day { dust = 0.0 }
      dust += (1.0 - dust) * (plan.dusting / 2.0 + storm_dust(day))
      sample.add_readings(plan, day, sky, dust, 1.0 + daily_noise * rng.normal(), edit rng)
      dust += (1.0 - dust) * plan.dusting / 2.0
      if (day + position + 1) % plan.robot.every_days == 0 { sample.add_pass(plan, day, edit dust) }
    }
  }

  sample
}

fn at(day: Int, hour: Int) -> Moment { first_date.start_of_day() + 24h * day + 1h * hour }

fn Sample.add_readings(
  edit self,
  plan: RowPlan,
  day: Int,
  sky: F64,
  dust: F64,
  error: F64,
  edit rng: random.Rng,
) {
  for hour in 6..18 {
    sunlight = (1020.0 * sky * (pi * (F64(hour) - 5.5) / 12.0).sin()).round()
    celsius = 20.0 + 0.14 * F64(day) + 0.03 * sunlight
    clean_kwh = plan.clean_kw * sunlight / 1000.0 * (1.0 - 0.0035 * (celsius - 25.0))
    var kwh = clean_kwh * (1.0 - dust) * (error + 0.003 * rng.normal())
    if is_limited(day, hour) { kwh *= 0.6 } else { @lost_kwh += clean_kwh * dust }

    numbers = "{kwh.to_fixed(2)},{sunlight},{celsius.to_fixed(1)}"
    @records.readings.add(
      "{format_time(at(day, hour))},{plan.name},{numbers},{is_limited(day, hour)}\n"
    )
  }
}

fn Sample.add_pass(edit self, plan: RowPlan, day: Int, edit dust: F64) {
  is_broken = plan.robot.breaks_on is some(broke) and day >= broke
  removed = if is_broken { 0.0 } else { dust * plan.robot.removes }
  @passes.push(TruePass {
    row: plan.name,
    at: at(day, 22),
    dust: 100.0 * dust,
    gain: 100.0 * removed,
  })

  @records.robots.add("{format_time(at(day, 22))},{plan.robot.label},{plan.name}\n")
  dust -= removed
}
