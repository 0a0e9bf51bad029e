// Tells which hours are bright enough to measure, and which of those a day is missing.
import ./farm { Hour, Output }
import ./times { hour_of_day }

// In dimmer light, shade and the sun's angle matter more than dust.
const least_sunlight = 200.0

pub fn is_bright(output: Output) -> Bool { output.sunlight >= least_sunlight }

// An hour that has been dim this many times running is out of season, and not just under a cloud.
const fading_days = 5

// Takes each day's hours, and returns the hours of the clock that it's missing. Night can be blank,
// read 0 or have no line too. But an hour that the season takes is dim before it's dark, so one is
// only missing if it was bright when it was last read, or when it's next read.
pub fn missing_hours(days: [[Hour]]) -> List<List<Int>> {
  lights = days.map(lights_of)
  var missing = List.filled(days.size, List<Int>())
  for clock_hour in 0..24 {
    each_day = lights.map(day => day[clock_hour])
    since = gone_while_bright(each_day)
    until = gone_while_bright(each_day.reversed()).reversed()
    for i, edit hours in missing {
      if since[i] or until[i] { hours.push(clock_hour) }
    }
  }

  missing
}

type Light = bright | dim | limited | absent

fn lights_of(day: [Hour]) -> [Light; 24] {
  var lights = [Light.absent; 24]
  for hour in day {
    lights[hour_of_day(hour.start)] = match hour.reading {
      :producing(output) => if is_bright(output) { :bright } else { :dim }
      :limited => :limited
      :idle | :missing => :absent
    }
  }

  lights
}

// Returns whether each is absent, and follows a bright one with too few dim ones between to fade.
fn gone_while_bright(lights: [Light]) -> List<Bool> {
  var dim_days = fading_days
  lights.map(light => {
    if light is :bright { dim_days = 0 }
    if light is :dim { dim_days += 1 }
    light is :absent and dim_days < fading_days
  })
}
