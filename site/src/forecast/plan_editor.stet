// The number of further trips that the skipper means to make to each ground.
import icons { Icon }
import widgets/toasts
import ../outlook
import ../rules/forecast { most_trips }
import ../wording { kg, more_trips }
import ./scenario

pub view PlanEditor() {
  <section class="card plan">
    <header>
      <hgroup>
        <h2>"Your plan"</h2>
        <p class="plan-total">
          if scenario.ahead is some(ahead) {
            "{more_trips(ahead.trips())}, landing about {kg(ahead.mix.caught.of(:cod))} of cod."
          } else {
            "Enter how many more trips you'll make to each ground."
          }
        </p>
      </hgroup>
      <button on.click={suggest()}>
        <Icon name={icons.compass}/>"Suggest a plan with no lease"
      </button>
    </header>
    <div class="row">
      for i, ground in outlook.known_grounds key ground.key {
        <label>
          {ground.name}
          <input
            type="number"
            min="0"
            aria-label="Trips to {ground.name}"
            value={scenario.counts.get(i)}
            on.change={set_trips(ground.key, value else 0)}
          />
        </label>
      }
    </div>
  </section>
}

fn set_trips(key: Str, count: Size) {
  if not scenario.set_trips(key, count) {
    toasts.show("A plan can have at most {most_trips} trips.", kind: :warning)
  }
}

fn suggest() {
  if not scenario.suggest_plan() {
    toasts.show("No ground has room for another trip within your allowances.", kind: :warning)
  }
}
