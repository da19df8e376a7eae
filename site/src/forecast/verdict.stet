// Puts a forecast into a few sentences.
import time { Date }
import ../rules/accounts { Settlement }
import ../rules/forecast { Choke, Forecast, Season, lease_cost }
import ../rules/pace { Pace, TimeLeft }
import ../rules/species { Tally }
import ../rules/terms { YearTerms }
import ../rules/trips { fishing_year }
import ../wording { amounts, kg, kronur, more_trips }

pub fn headline(ahead: Forecast) -> Text {
  match ahead.choke() {
    some(Choke { species, trip: 0 }) => "{species.label} is already past its limits"
    some(Choke { species, trip: 1 }) => "{species.label} runs out on the next trip"
    some(choke) => "{choke.species.label} ends the season after {more_trips(choke.safe_trips())}"
    none if ahead.trips() == 0 => "There isn't cod left for another full trip"
    none if not ahead.uses_up_cod() => "Nothing stops you for {more_trips(ahead.trips())}"
    none => "The cod lasts {more_trips(ahead.trips())}, and nothing stops you sooner"
  }
}

pub fn advice(ahead: Forecast, season: Season) -> Text {
  choke = ahead.choke() else return without_lease(ahead.end())
  terms = season.terms
  var sentences = List<Text>()
  if choke.trip == 0 {
    now = season.lease_for(ahead.mix, 0)
    sentences.push("To cover what's been landed, lease {leases(now, terms)}.")
  } else if ahead.stranded_cod(choke) > 0 {
    sentences.push("That would leave {kg(ahead.stranded_cod(choke))} of cod uncaught.")
  }

  if ahead.trips() > 0 {
    needed = season.lease_for(ahead.mix, ahead.trips())
    aim = if ahead.uses_up_cod() { "To fish out the cod in" } else { "To make" }
    in_all = if choke.trip == 0 { " in all" } else { "" }
    sentences.push("{aim} {more_trips(ahead.trips())}, lease {leases(needed, terms)}{in_all}.")
  }

  if terms.lot > 0 {
    sentences.push("Leases are in whole lots of {kg(terms.lot)}.")
  }

  sentences.join(" ")
}

fn without_lease(settled: Settlement) -> Text {
  borrowed = Tally.by(species => settled.of(species).borrowed)
  if borrowed == Tally.zero() { return "There's nothing to lease." }
  "There's nothing to lease, but that borrows {amounts(borrowed)} from next year."
}

// The cost is left out unless every species that's short has a price.
pub fn leases(lease: Tally, terms: YearTerms) -> Text {
  cost = lease_cost(lease, terms) else return amounts(lease)
  "{amounts(lease)} ({kronur(cost)})"
}

const none_fit = "No more trips fit by 31 August."

// Says how many of a forecast's trips fit in the year, or nothing if all do or there's no telling.
pub fn trips_that_fit(ahead: Forecast, left: TimeLeft) -> Text? {
  match left {
    :over => none_fit
    :unknown => none
    :trips(fitting) if fitting >= ahead.trips() => none
    :trips(0) => none_fit
    :trips(fitting) =>
      "Only {fitting.with_noun("trip fits", "trips fit")} by 31 August, not {ahead.trips()}."
  }
}

// Says the same as `trips_that_fit`, and what to lease for just those. If there's no telling, it
// says so of a forecast that advises a lease for more trips.
pub fn time_warning(ahead: Forecast, left: TimeLeft, season: Season) -> Text? {
  fitting = match left {
    :over => return "The fishing year is over. {none_fit}"
    :unknown if ahead.choke() is none or ahead.trips() == 0 => return none
    :unknown => return "The page can't yet tell whether {more_trips(ahead.trips())} would fit by 31 August. That takes landings on two different days of this fishing year."
    :trips(count) => count
  }

  warning =
    "At your pace, there isn't time for the whole forecast. {try trips_that_fit(ahead, left)}"
  if fitting == 0 { return warning }
  needed = season.lease_for(ahead.mix, fitting)
  if needed == Tally.zero() {
    return "{warning} {if fitting == 1 { "It needs" } else { "They need" }} no lease."
  }

  those = if fitting == 1 { "that one" } else { "those" }
  in_all = if ahead.steps[0].is_covered() { "" } else { " in all" }
  "{warning} For just {those}, lease {leases(needed, season.terms)}{in_all}."
}

// Says what Record these leases does. A warning may give a second lease, so then it says which one
// is meant.
pub fn effect_of_recording(ahead: Forecast, left: TimeLeft, season: Season) -> Text {
  match time_warning(ahead, left, season) {
    none => "That will be added to this year's allowances."
    some(warning) if ahead.trips() == 0 =>
      "{warning} The lease for what's been landed will be added to this year's allowances."
    some(warning) => "{warning} It's the lease for {more_trips(ahead.trips())} that will be added to this year's allowances."
  }
}

// Says when the headline's last trip would be, or nothing if it has no trips.
pub fn timing(ahead: Forecast, pace: Pace, year: Int, today: Date) -> Text? {
  count = ahead.choke()?.safe_trips() else ahead.trips()
  if count == 0 { return none }
  date = try pace.date_after(count, today)
  rate = if pace.days_a_trip() == 1 {
    "At a trip a day"
  } else {
    "At a trip every {pace.days_a_trip()} days"
  }

  if fishing_year(date) > year {
    "{rate}, {more_trips(count)} would take you past 31 August."
  } else {
    "{rate}, {more_trips(count)} would take you to about {wording.day(date)}."
  }
}

pub fn year_end(settled: Settlement, terms: YearTerms) -> Text {
  if settled.is_covered() {
    "Every kilogram was covered, by quota, swaps or borrowing."
  } else {
    "Nothing covers {leases(settled.uncovered(), terms)}."
  }
}
