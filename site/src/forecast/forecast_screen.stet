// The forecast for each ground, and the detail of the one that's picked.
import ../logbook
import ../outlook
import ../rules/trips { year_label }
import ./banner { ClosedBanner, ForecastBanner }
import ./chart { Chart }
import ./grounds_table { GroundsTable }
import ./lease_table { LeaseTable }
import ./plan_editor { PlanEditor }
import ./scenario

pub view ForecastScreen() {
  <title>"Forecast · Landing Grid"</title>
  <header>
    <hgroup>
      <h1>"Forecast"</h1>
      <p>"The rest of {year_label(logbook.year)}, if each trip brings up what past trips have."</p>
    </hgroup>
    if not outlook.is_closed and outlook.as_usual is not none { <ScenarioChoice/> }
  </header>
  if outlook.is_closed {
    <ClosedBanner/>
  } else if outlook.as_usual is none {
    <p class="empty">"There's no catch to go by yet. " <a href="/">"Log a trip first."</a></p>
  } else {
    if scenario.shown == :plan { <PlanEditor/> }
    if scenario.ahead is some(ahead) {
      <ForecastBanner premise={scenario.premise} ahead={ahead}></ForecastBanner>
      <Chart ahead={ahead}/>
    }
    <GroundsTable/>
    if scenario.ahead is some(ahead) { <LeaseTable ahead={ahead}/> }
  }
}

view ScenarioChoice() {
  <div class="segmented scenarios" role="group" aria-label="Where you fish">
    <Choice choice={:usual}>"As usual"</Choice>
    for ground in outlook.known_grounds {
      <Choice choice={:ground(ground.key)}>{ground.name}</Choice>
    }
    <Choice choice={:plan}>"My plan"</Choice>
  </div>
}

view Choice(choice: scenario.Scenario, children: view()) {
  <button aria-pressed={scenario.shown == choice} on.click={scenario.show(choice)}>
    children()
  </button>
}
