// Dates and times go by the council's own clocks, wherever the server or the editor is.
import calls
import time
import tzdata
import zone { LocalTime, Zone }

fn clocks() -> Zone {
  tzdata.load("Europe/London") else panic("tzdata has Europe/London")
}

pub fn today(now: Moment) -> time.Date { clocks().to_local(now).date }

// An hour before midnight in UTC is still that day in winter, but is the next in summer.
expect "{today(time.parse("2027-01-08T23:30:00Z") else never)}" == "2027-01-08"
expect "{today(time.parse("2027-07-08T23:30:00Z") else never)}" == "2027-07-09"

// Returns the moment at which the clocks first show the minute `typed`, if that is after `now`.
pub fn moment_to_come(typed: LocalTime, now: Moment, field: Str) -> Moment {
  claim if succeeds { result > now }

  if typed.time.second != 0 or typed.time.ms != 0 {
    fail calls.invalid("Enter a date and a time, without seconds.", field: field)
  }

  (:unique(at) | :ambiguous(at, _)) = clocks().to_moment(typed)
    else fail calls.invalid("The clocks go forward that night, and skip that time.", field: field)

  if at <= now {
    fail calls.invalid("That time has already passed.", field: field)
  }

  at
}
