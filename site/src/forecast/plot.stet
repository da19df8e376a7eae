// Lays out the chart of each allowance's use, trip by trip, in a square of 100 by 100.
import ../rules/forecast { Forecast }
import ../rules/species { Species, Tally }

// One species' use, in percent of its allowance. `past` starts before the first trip, and `ahead`
// starts where that ends.
pub data Course { key species: Species, past: List<F64>, ahead: List<F64> }

pub data Plot { courses: List<Course>, landed: Size, trips: Int, top: Int }

// A line that climbs past this leaves the chart, so that it doesn't flatten the others.
const highest_top = 250

// `landed` has what each of the year's trips used. A species with no allowance has no percent.
pub fn lay_out(landed: [Tally], ahead: Forecast, shown: [Species]) -> Plot {
  courses = shown
    .filter(species => ahead.end().of(species).allowance() > 0)
    .map(species => course_of(species, landed, ahead))
  highest = courses.map(course => course.last().ceil().to_int_clamped(0, highest_top)).max() else 0
  Plot {
    courses,
    landed: landed.size,
    trips: max(landed.size + ahead.trips(), 1),
    top: max(highest.ceil_div(25) * 25, 125),
  }
}

fn course_of(species: Species, landed: [Tally], ahead: Forecast) -> Course {
  allowance = F64(ahead.end().of(species).allowance())
  var past: List<F64> = [0.0], used = 0
  for trip in landed {
    used += trip.of(species)
    past.push(100.0 * F64(used) / allowance)
  }

  Course {
    species,
    past,
    ahead: ahead.steps.map(step => 100.0 * F64(step.of(species).used) / allowance),
  }
}

pub fn Course.last(self) -> F64 { @ahead.last() else panic("a forecast has a step for today") }

pub fn Plot.x(self, trip: Int) -> F64 { (100.0 * F64(trip) / F64(@trips)).round_to(2) }

pub fn Plot.y(self, percent: F64) -> F64 { (100.0 - 100.0 * percent / F64(@top)).round_to(2) }

pub fn Plot.points(self, percents: [F64], first_trip: Int) -> Text {
  List.filled_by(percents.size, i => "{@x(first_trip + i)},{@y(percents[i])}").join(" ")
}

pub fn Plot.percent_ticks(self) -> List<Int> { List.filled_by(@top / 50 + 1, i => i * 50) }

pub fn Plot.trip_ticks(self) -> List<Int> {
  step = [1, 2, 5, 10, 20, 50, 100].first_where(it => @trips <= it * 8) else @trips / 8
  List.filled_by(@trips / step + 1, i => i * step)
}
