// Which way of fishing the forecast screen is showing, and the skipper's own plan.
import ../outlook
import ../rules/forecast { Forecast, most_trips }
import ../rules/grounds { Ground }
import ../rules/planner

// A ground is known by its key.
pub type Scenario = usual | ground(Text) | plan

var chosen = Scenario.usual

// The plan counts trips from now, so it would go stale if it were saved with the book.
var planned = Map<Text, Size>()

live ground: Ground? = outlook.known_grounds.first_where(it => @chosen == :ground(it.key))
live mixes = outlook.known_grounds.map(it => it.mix)
pub live counts: List<Size> = outlook.known_grounds.map(it => @planned.get(it.key) else 0)

// A ground goes when its last trip does.
pub live shown: Scenario = if @chosen is :ground(_) and @ground is none { :usual } else { @chosen }

pub live ahead: Forecast? = if @shown == :plan {
  planner.blend(@mixes, @counts).map(mix => outlook.season.forecast(mix, mix.trips))
} else if @ground is some(only) {
  outlook.season.until_cod_is_gone(only.mix)
} else {
  outlook.as_usual
}

pub live premise: Text = if @shown == :plan {
  "If you follow your plan"
} else if @ground is some(only) {
  "If you fish only at {only.name}"
} else {
  "If you fish as you have been"
}

pub fn show(scenario: Scenario) {
  @chosen = scenario
  if scenario == :plan and @counts.sum() == 0 { suggest_plan() }
}

// Returns false, and changes nothing, if the plan would have more than `most_trips`.
pub fn set_trips(key: Str, count: Size) -> Bool {
  if count > most_trips - (@counts.sum() - (@planned.get(key) else 0)) { return false }
  @planned[key] = count
  true
}

// Returns false, and changes nothing, if it finds no trip that can be made without a lease.
pub fn suggest_plan() -> ignorable Bool {
  suggested = planner.suggest(outlook.season, @mixes) else return false
  if suggested.sum() == 0 { return false }
  for i, it in outlook.known_grounds { @planned[it.key] = suggested[i] }
  true
}
