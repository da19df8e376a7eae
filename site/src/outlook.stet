// What lies ahead in the year that's shown.
import ./logbook
import ./rules/forecast { Season }
import ./rules/grounds
import ./rules/pace
import ./rules/trips { fishing_year, last_day }

pub live season = Season { terms: logbook.terms, now: logbook.settled }
pub live known_grounds = grounds.known_by(logbook.book, logbook.year)
pub live trips = logbook.book.trips_in(logbook.year)
pub live recent_pace = pace.of(@trips.filter(trip => not trip.is_empty()))

pub live time_left = pace.time_left(@recent_pace, last_day(logbook.year), logbook.today)

// The forecast if the boat goes on as it has, which is none until it has landed something.
pub live as_usual =
  grounds.usual_mix(logbook.book, logbook.year).map(mix => @season.until_cod_is_gone(mix))

// A year is left open after its last day, until the book has the next one.
pub live is_closed = logbook.year < min(fishing_year(logbook.today), logbook.book.last_year())
