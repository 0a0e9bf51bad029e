import time
import ./audit { Settings }
import ./farm { Energy, Farm, Hour, Output, Pass, Period, Rain, Row }
import ./helpers { at, defaults }
import ./ranges { DateRange }
import ./tables { Topic }

table Yield    | energy_kwh: Energy {
  tiny         | 1e-320
  low          | 25.0
  dusty        | 90.0
  nearly_clean | 98.0
  clean        | 100.0
  high         | 120.0
  huge         | 1_000_000.0
}

type RowNumber = Int where 0 <= it <= 1

type Event =
  | day(Yield, Yield)
  | pass(RowNumber)
  | rain
  | wait(u16)
  | wash(RowNumber)
  | storm(RowNumber)

fn farm_after(events: [Event]) -> Farm {
  var built = Farm { rows: [Row { name: "A" }, Row { name: "B" }], rain: [] }, today = 1
  built.rows[0].hours.push(Hour { start: at(0, 12), reading: :limited })
  for event in events {
    match event {
      :day(a, b) => {
        for i, made in [a, b] {
          output = Output { energy_kwh: made.energy_kwh, sunlight: 900.0, panel_celsius: 50.0 }
          for hour in 11..13 {
            built.rows[i].hours.push(Hour { start: at(today, hour), reading: :producing(output) })
          }
        }

        today += 1
      }
      :pass(i) => built.rows[i].passes.push(Pass { at: at(today, 2), robot: "R{i}" })
      :rain =>
        built.rain.push(Rain { during: Period { start: at(today, 3), end: at(today, 4) }, mm: 5.0 })
      :wash(i) => built.rows[i].diary.hand_washes.push_unique(Period {
        start: at(today, 1),
        end: at(today, 1),
      })
      :storm(i) => built.rows[i].diary.storms.push_unique(Period {
        start: at(today, 0),
        end: at(today + 1, 0),
      })
      :wait(days) => today += days
    }
  }

  built
}

test "any history can be drawn and listed" (events: List<Event>, has_clean_row: Bool) {
  chosen = Settings {
    ..defaults,
    clean_row: if has_clean_row and events.any(event => event is :day(_, _)) { "B" } else { none },
  }

  found = audit.audit(farm_after(events), chosen) catch refused {
    // A clean row has no day near its median only if half of its days dwarf the other half.
    made = events.filter_map(event => if event is :day(_, b) { some(b.energy_kwh) } else { none })
    half = made.size / 2
    expect refused.problem == :unsteady and made.size % 2 == 0
    expect made.sorted()[half] > 9.0 * made.sorted()[half - 1]
    return
  }

  expect found.robots.sum(standing => standing.passes.size)
    == events.count(event => event is :pass(_))
  output = draw(found) + Topic.all.map(topic => tables.write(topic, found)).join("")
  expect not output.contains("NaN") and not output.lower_ascii().contains("infinity")
}

// Returns the x of each point in a chart's paths and polygons, from its first row's plot on.
fn plotted_xs(picture: Str) -> List<F64> {
  plots = picture.cut_text(">Row ").1 else panic("a row is drawn")
  (plots.split_text(" d=\"").list()[1..] + plots.split_text(" points=\"").list()[1..]).flat_map(
    shape => shape.cut('"').0.replace("M", " ").replace("L", " ").words().map(pair => {
      pair.cut(',').0.to_float() else panic("a point is two numbers")
    })
  )
}

test "any range with a reading can be drawn within its axis, and listed" (
  events: List<Event>,
  picks: (u8, u8),
) {
  built = farm_after(events)
  hours = built.rows[0].hours

  // Enough long waits run past the year 9999, and a reading from then is refused.
  end_of_dates = time.Date { year: 9999, month: 12, day: 31 }.start_of_day() + 24h
  if hours.any(hour => hour.start >= end_of_dates) { return }

  (a, b) = (hours[picks.0 % hours.size].start, hours[picks.1 % hours.size].start)
  range = DateRange { from: time.date(min(a, b)), to: time.date(max(a, b)) }
  found = audit.audit(built, Settings { ..defaults, range })

  picture = draw(found)
  expect picture.contains("{long_date(time.date(min(a, b)))} to {long_date(time.date(max(a, b)))}")
  expect picture.count("<title>Recovery by") == found.rows.sum(row => row.recoveries.size)

  // A pass's mark, or a wash's, reaches a few pixels to each side of its time.
  expect plotted_xs(picture).all(x => axes.plot_left - 6.0 <= x <= svg.right_edge + 6.0)
  output = picture + Topic.all.map(topic => tables.write(topic, found)).join("")
  expect not output.contains("NaN") and not output.lower_ascii().contains("infinity")
}
