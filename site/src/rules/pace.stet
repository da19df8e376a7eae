// How often the boat has been landing, which turns a number of trips into a date, and back.
import time { Date }
import ./trips { Trip }

pub data Pace { days: Int where it >= 1, gaps: Int where it >= 1, latest: Date }

// Returns none until there have been landings on two different days.
pub fn of(trips: [Trip]) -> Pace? {
  claim (result is none) == every trip in trips { trip.date == trips[0].date }

  // The gaps between neighboring landings add up to the days from the first to the latest.
  claim if result is some(pace) {
    pace.gaps == trips.size - 1
      and (any trip in trips { trip.date == pace.latest })
      and (any trip in trips { time.days_between(trip.date, pace.latest) == pace.days })
      and every trip in trips { 0 <= time.days_between(trip.date, pace.latest) <= pace.days }
  }

  dates = trips.map(trip => trip.date)
  (earliest, latest) = (try dates.min(), try dates.max())
  if earliest == latest { return none }
  Pace { days: time.days_between(earliest, latest), gaps: trips.size - 1, latest }
}

// Returns the average gap to the nearest day, and at least 1.
pub fn Pace.days_a_trip(self) -> Int {
  claim if @days < @gaps { result == 1 } else { -@gaps < 2 * (result * @gaps - @days) <= @gaps }

  max((2 * @days + @gaps) / (2 * @gaps), 1)
}

// Returns the day on which `count` more trips would be over, if they start now.
pub fn Pace.date_after(self, count: Size, today: Date) -> Date? {
  claim if result is some(date) {
    0 <= time.days_between(max(@latest, today), date) * @gaps - @days * count < @gaps
  }

  max(@latest, today).plus_days((@days * count).ceil_div(@gaps))
}

// Returns how many more trips would be over by `deadline`, that day included, if they start now.
pub fn Pace.trips_by(self, deadline: Date, today: Date) -> Int {
  claim result >= 0
  claim every count: Size {
    count == 0
      or (count <= result) == (@date_after(count, today) is some(over) and over <= deadline)
  }

  max(time.days_between(max(@latest, today), deadline), 0) * @gaps / @days
}

// What's known of how many more trips fit in a year.
pub type TimeLeft = over | unknown | trips(Int)

pub fn time_left(pace: Pace?, deadline: Date, today: Date) -> TimeLeft {
  claim (result is :over) == (today > deadline)
  claim (result is :unknown) == (today <= deadline and pace is none)
  claim if result is :trips(count) { count == pace?.trips_by(deadline, today) }

  if today > deadline { return :over }
  :trips(pace?.trips_by(deadline, today) else return :unknown)
}
