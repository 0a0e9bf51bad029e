// The dates that a report covers.
import time

// Both dates are included. An end that's none is open.
pub data DateRange { from: time.Date? = none, to: time.Date? = none }

// Whether the moment is on one of the range's dates.
pub spec fn DateRange.covers(self, moment: Moment) -> Bool {
  (@from is none or @from is some(first) and first <= time.date(moment))
    and (@to is none or @to is some(last) and time.date(moment) <= last)
}

pub fn DateRange.has(self, moment: Moment) -> Bool {
  claim result == @covers(moment)

  not (@from is some(first) and time.date(moment) < first)
    and not (@to is some(last) and last < time.date(moment))
}
