// A sprint is a short fixed period of work.
import time { Date }

// Both days are part of the sprint.
pub data Dates { starts: Date, ends: Date }
  where 0 <= time.days_between(starts, ends) < 42, "A sprint lasts from one day to six weeks."

pub type Goal = Text where it.char_count() <= 200, "Keep the goal to 200 characters."

pub data Sprint { number: Int, goal: Goal, dates: Dates }

pub fn Dates.day_count(self) -> Int { time.days_between(@starts, @ends) + 1 }

pub fn Dates.weekday_count(self) -> Int { @starts.through(@ends).count(day => day.weekday() <= 5) }

pub fn Dates.include(self, other: Dates) -> Bool {
  time.days_between(@starts, other.starts) >= 0 and time.days_between(other.ends, @ends) >= 0
}

// A team has no time zone, so a sprint is over once its last day has ended everywhere.
pub fn Dates.are_over(self, now: Moment) -> Bool { @ends < time.date(now - 12h) }

// Two working weeks, from the Monday after `today`.
pub fn first_dates(today: Date) -> Dates {
  dates_from(today.monday(), days_later: 7, day_count: 12)
}

// The sprint after this one is as long, and starts on the same day of the week.
pub fn Dates.following(self) -> Dates {
  dates_from(@starts, days_later: @day_count().ceil_div(7) * 7, day_count: @day_count())
}

fn dates_from(day: Date, days_later: Int, day_count: Int) -> Dates {
  starts = day.plus_days(days_later) else panic("sprints are far from the calendar's end")
  ends = starts.plus_days(day_count - 1) else panic("sprints are far from the calendar's end")
  Dates { starts, ends }
}
