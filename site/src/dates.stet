// Dates and times, by the council's clocks. They're spelled out here because Chromium has no Welsh
// for them, and would put English months on a Welsh page.
import locale
import messages
import time

table Say                          | text: Literal? {
  months                           | `January February March April May June July August September October November December`
  today_at(clock: Text)            | `today at {clock}`
  day_at(day: Text, clock: Text)   | `{day} at {clock}`
  clock_on(clock: Text, day: Text) | `{clock} on {day}`
}

Say is translated

// Returns the moment whose date and time in UTC are those that the council's clocks showed at `at`.
fn on_council_clocks(at: Moment) -> Moment {
  at + (locale.utc_offset(at, zone: "Europe/London") else 0s)
}

pub fn day_of(at: Moment) -> time.Date { time.date(on_council_clocks(at)) }

pub var today = day_of(Clock.now())

task follow_the_date {
  loop {
    await sleep(1m)
    @today = day_of(Clock.now())
  }
}

pub fn in_full(day: time.Date) -> Text { "{day_and_month(day)} {day.year}" }

// The year is left out if it's this one.
pub fn in_short(day: time.Date) -> Text {
  if day.year == @today.year { day_and_month(day) } else { in_full(day) }
}

fn day_and_month(day: time.Date) -> Text {
  months = say(:months)
  "{day.day} {months.words().list()[day.month - 1]}"
}

pub fn clock_at(at: Moment) -> Text {
  minutes = on_council_clocks(at).ms() / 60_000
  "{(minutes / 60 % 24).zero_pad(2)}:{(minutes % 60).zero_pad(2)}"
}

pub fn minute_in_full(at: Moment) -> Text { say(:clock_on(clock_at(at), in_full(day_of(at)))) }
pub fn minute_in_short(at: Moment) -> Text { say(:clock_on(clock_at(at), in_short(day_of(at)))) }

pub view When(at: Moment) {
  live day = day_of(at)
  live clock = clock_at(at)

  <time datetime="{at}">
    {if @day == @today { say(:today_at(@clock)) } else { say(:day_at(in_short(@day), @clock)) }}
  </time>
}
