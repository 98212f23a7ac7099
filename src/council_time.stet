// Dates go by the council's own clocks, wherever the server is.
import time
import tzdata

pub fn today(now: Moment) -> time.Date {
  zone = tzdata.load("Europe/London") else panic("tzdata has Europe/London")
  zone.to_local(now).date
}

// An hour before midnight in UTC is still that day in winter, but is the next in summer.
expect "{today(time.parse("2027-01-08T23:30:00Z") else never)}" == "2027-01-08"
expect "{today(time.parse("2027-07-08T23:30:00Z") else never)}" == "2027-07-09"
