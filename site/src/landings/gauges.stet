// A card for each species, with how much of its allowance is gone.
import ../logbook
import ../parts { Meter, SpeciesName }
import ../rules/accounts { Account }
import ../wording { figure, kg }

pub view Gauges() {
  <ul class="gauges" aria-label="Allowances">
    for species in logbook.species { <Gauge account={logbook.settled.of(species)}/> }
  </ul>
}

view Gauge(account: Account) {
  <li class="card gauge" data-species={account.species}>
    <div class="title">
      <SpeciesName species={account.species}/>
      <small lang="is">{account.species.icelandic}</small>
    </div>
    <p class="left" class.danger={account.uncovered > 0}>
      <strong>{figure(account.left().abs())}</strong>
      if account.left() < 0 { " kg over" } else { " kg left" }
    </p>
    <Meter used={account.used} limit={account.allowance()}/>
    <small class="used">"{figure(account.used)} used of {kg(account.allowance())}"</small>
    <div class="badges">
      if account.swapped_out > 0 {
        <span class="badge">"{kg(account.swapped_out)} of it swapped out"</span>
      }
      if account.swapped_in > 0 {
        <span class="badge warning">"{kg(account.swapped_in)} swapped in"</span>
      }
      if account.borrowed > 0 {
        <span class="badge warning">"{kg(account.borrowed)} borrowed"</span>
      }
      if account.uncovered > 0 {
        <span class="badge danger">"{kg(account.uncovered)} to lease"</span>
      }
    </div>
  </li>
}
