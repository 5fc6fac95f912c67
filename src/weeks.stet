// The contact center's calendar. A week runs from Sunday to Saturday, by the clocks in Cairo.
import time
import tzdata
import zone

const cairo: zone.Zone = tzdata.load("Africa/Cairo") else panic("tzdata has Cairo")

// A week is known by the date of its Sunday.
pub type Week = time.Date

pub fn week_of(moment: Moment) -> Week {
  date = cairo.to_local(moment).date
  date.plus_days(-(date.weekday() % 7)) else panic("no call is from the year 0")
}

pub fn start_of(week: Week) -> Moment { cairo.start_of_day(week) }

// Returns the first moment of the week after this one.
pub fn end_of(week: Week) -> Moment {
  start_of(week.plus_days(7) else panic("no call is from the end of the year 9999"))
}

pub fn local_text(moment: Moment) -> Text { cairo.format("%Y-%m-%d %H:%M", moment) }
