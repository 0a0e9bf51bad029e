// Finds what a row made just after each hand wash, when it was really clean.
import time
import ./cleaning_log { CleaningLog }
import ./daily { Day }
import ./farm { Diary, Period }
import ./gaps
import ./statistics { median }

// `kw` is the row's capacity on `date`, which is its first measured day after the hand wash.
pub data Level { hand_wash: Period, date: time.Date, kw: F64 }

const week = 168h
const least_days = 3

// Returns the level of each hand wash that has one, in order.
pub fn find(days: [Day], log: CleaningLog, diary: Diary) -> List<Level> {
  // A robot may be dead, so the cleanings are tried both without its passes and with them.
  choices = [log.without_passes(), log.cleanings()]
  log.hand_washes.filter_map(wash => {
    following = try days_after(wash, days, diary)
    some(Level { hand_wash: wash, date: following[0].date(), kw: first_kw(following, choices) })
  })
}

// Returns the days that a wash's level is fitted to, or none if it can't have one.
fn days_after(wash: Period, days: [Day], diary: Diary) -> List<Day>? {
  spec usable = days.filter(day => {
    wash.end <= day.measured.start
      and day.measured.end <= wash.end + 168h
      and not diary.storms.any(storm => storm.start < day.measured.end and wash.start < storm.end)
  })

  // A level takes three days in the week after its wash and before any storm, and the first has to
  // be within 72 hours. No other day goes into it.
  claim (result is not none) == (usable.size >= 3 and usable[0].measured.start - wash.end <= 72h)
  claim if result is some(chosen) { identical(chosen, usable) }

  following = days.filter(day => {
    day.measured.is_within(Period { start: wash.end, end: wash.end + week })
      and not diary.has_storm_in(Period { start: wash.start, end: day.measured.end })
  })

  if following.size < least_days or not gaps.is_short(wash.gap_to(following[0].measured)) {
    return none
  }

  following
}

// `age` is how many days of dust a day has had, beyond that on the first day after a cleaning.
data Aged { age: F64, kw: F64 }

// `kw` is the line's height at age 0. `misfit` adds up how far off each day is, as a share of it.
data Fit { kw: F64, misfit: F64 }

// A cleaning is only taken to have worked if that leaves less than this share of the misfit.
const clearly_better = 0.8

// The week is one straight line, unless it clearly starts again at each cleaning in one of the
// `choices`. Nothing says yet whether those worked, and a line through a recovery would miss its
// first day.
fn first_kw(days: [Day], choices: [List<Period>]) -> F64 {
  var best = fit(with_ages(days, []))
  if days.size > least_days {  // Three days can't show both a recovery and an odd day.
    for cleanings in choices {
      other = fit(with_ages(days, cleanings))
      if other.misfit < clearly_better * best.misfit { best = other }
    }
  }

  // Dust only builds up, so just one day, a low one, can rightly be below the first.
  max(best.kw, days.map(day => day.capacity_kw).sorted()[1])
}

fn with_ages(days: [Day], cleanings: [Period]) -> List<Aged> {
  var aged = List<Aged>(), cleaned = days[0].measured.middle()
  for i, day in days {
    if i > 0
        and cleanings.any(
          cleaning => cleaning.is_within(days[i - 1].measured.gap_to(day.measured))
        ) {
      cleaned = day.measured.middle()
    }

    age = (day.measured.middle() - cleaned).float_seconds() / 24h.float_seconds()
    aged.push(Aged { age, kw: day.capacity_kw })
  }

  aged
}

// A day that's further off than this is odd, and it doesn't matter by how much.
const most_misfit = 0.015

// Fits a line by medians (Theil and Sen's method), which a single day doesn't move.
fn fit(days: [Aged]) -> Fit {
  slope = usual_slope(days)
  kw = median(days.map(day => day.kw - slope * day.age))
  Fit {
    kw,
    misfit: days.sum(day => min(((kw + slope * day.age) / day.kw - 1.0).abs(), most_misfit)),
  }
}

// Days whose ages are closer than this say nothing about the slope.
const least_age_apart = 0.25

fn usual_slope(days: [Aged]) -> F64 {
  slopes = days
    .flat_map(younger => {
      days.filter_map(older => {
        apart = older.age - younger.age
        if apart < least_age_apart { none } else { some((older.kw - younger.kw) / apart) }
      })
    })
    .sorted()

  // One day is in two of three slopes, or in half of six, so the gentlest of those in doubt is
  // used.
  middle = if slopes.size <= 3 {
    slopes[..]
  } else {
    slopes[(slopes.size - 1) / 2..=slopes.size / 2]
  }

  middle.min_by(slope => slope.abs()) else 0.0
}

// Returns the reference on a date. It runs straight from one level to the next, and is flat before
// the first and after the last. Of two levels on one date, the later wash's counts.
pub fn kw_on(levels: [Level], date: time.Date) -> F64 {
  require not levels.is_empty()

  before = levels.last_where(level => level.date <= date)
  upcoming = levels.first_where(level => level.date > date) else return levels[levels.size - 1].kw
  after = levels.last_where(level => level.date == upcoming.date) else upcoming
  last = before else return after.kw
  progress = F64(time.days_between(last.date, date)) / F64(time.days_between(last.date, after.date))
  last.kw + progress * (after.kw - last.kw)
}
