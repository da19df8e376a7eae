@import "stet/look";

@palette { color: #146c94; gray: cool }

:root {
  --font-heading: "Iowan Old Style", "Palatino Linotype", Palatino, Georgia, serif;
  --sea: #0f2f45;
  font-variant-numeric: tabular-nums;
}

h1 { font-size: 1.9rem }
h2 { font-size: 1.25rem }

.shell > header { background: var(--sea); --muted-foreground: #b5cddb }
.shell > header nav a[aria-current], .shell > header select { background-color: #ffffff1f }
@media (width >= 60rem) { .shell > header { padding-inline: max(2.5rem, 50% - 37.5rem) } }
main.flow { max-width: 80rem }
main.flow section { border-top: 0; padding-top: 0; margin-block: 0; min-width: 0 }
main.flow > section { margin-top: 1.75rem }

/* The grid's package draws these elements, so their rules can't be in the screen's own sheet. */
.trip-grid {
  max-height: 75vh;
  margin-inline: 0;
  padding-inline: 0;
  background: var(--card);
  border: 1px solid var(--border);
  border-radius: var(--radius);
}

.trip-grid :is(th, td) { padding-inline: 0.6rem }
.trip-grid th, .trip-grid th * { white-space: pre-line; line-height: 1.25 }
.trip-grid th { padding-block: 0.4rem }
.trip-grid td { height: 2.9rem; line-height: 1.25 }
.trip-grid td small { display: block; font-size: 0.72rem }
.trip-grid :is(.gutted, tr > :last-child) { border-inline-start: 1px solid var(--border) }
.trip-grid th * { text-align: inherit }
.trip-grid th button:has(*) { text-align: end }
.trip-grid .open-trip { position: absolute; inset-inline-end: 0.2rem; top: calc(50% - 0.9rem); color: var(--muted-foreground) }

.trip-grid.hides-news ~ [role=status] { visibility: hidden }
.trip-grid.has-no-pick td.is-current { outline: none }
.trip-grid.has-no-pick:has(:focus-visible) { border-color: var(--primary) }

/* A press focuses the grid, and the browser would then scroll it out from under the pointer. */
.trip-grid [role=grid]:is(:hover, :active) { scroll-margin-block: -100vh }

[data-species=cod] { --species: light-dark(#1673a6, #5db4e6) }
[data-species=haddock] { --species: light-dark(#12876f, #4cc9ac) }
[data-species=ling] { --species: light-dark(#8256c4, #b595ea) }
[data-species=tusk] { --species: light-dark(#c26a10, #f0a650) }
[data-species=saithe] { --species: light-dark(#56677a, #9fb0c3) }
[data-species=wolffish] { --species: light-dark(#b8418d, #ea8ac6) }
[data-species=spotted_wolffish] { --species: light-dark(#8a7500, #d6c04a) }
[data-species=redfish] { --species: light-dark(#c9503c, #f28f7e) }
[data-species=blue_ling] { --species: light-dark(#4352c9, #8f9bf5) }
[data-species=greenland_halibut] { --species: light-dark(#55851c, #9ccd5e) }
[data-species=monkfish] { --species: light-dark(#80583c, #c9a184) }
[data-species=plaice] { --species: light-dark(#008a9c, #4fd0e0) }

.species-name { font-weight: 600 }

.species-name::before {
  content: "";
  display: inline-block;
  width: 0.65em;
  height: 0.65em;
  margin-inline-end: 0.45em;
  border-radius: 50%;
  background: var(--species);
}

input:invalid:not(:focus) { border-color: var(--destructive) }

dialog.trip-dialog { width: 36rem; max-width: calc(100vw - 1.5rem) }
dialog.import-dialog { width: 60rem; max-width: calc(100vw - 1.5rem); padding-bottom: 0; scroll-padding-block: 1.5rem 5rem }
.import-dialog .alert { max-width: none }
.import-dialog .kinds { grid-template-columns: repeat(3, minmax(0, 1fr)); column-gap: 0.75rem }
.import-dialog .kinds dt { white-space: nowrap }
main.flow .import-dialog section:not(.faults) { margin-top: 1.5rem }
.import-dialog h3 { font-size: 1.05rem }

.import-dialog > footer {
  position: sticky;
  bottom: 0;
  z-index: 5;
  margin-inline: -0.75rem;
  padding: 0.75rem 0.75rem 1rem;
  border-top: 1px solid var(--border);
  background: inherit;
}

/* A toast would cover that footer's buttons. The toasts move into whichever dialog is open. */
.import-dialog .toasts { --toasts-inset: 1rem 1rem auto auto }

.sheet-trips td { vertical-align: top }
@media (width < 40rem) { .sheet-trips td { flex-basis: 100% } }

.meter { display: flex; height: 0.55rem; overflow: hidden; border-radius: 1rem; background: var(--border) }
.meter > * { transition: width 0.3s; print-color-adjust: exact }
.meter .within { background: var(--species, var(--primary)) }
.meter .excess { background: repeating-linear-gradient(135deg, var(--destructive) 0 3px, var(--card) 3px 5px) }

.with-side { display: grid; grid-template-columns: minmax(0, 1fr) 23rem; gap: 1.5rem 2rem; align-items: start }
@media (width < 60rem) { .with-side { grid-template-columns: minmax(0, 1fr) } }
main.flow section.card { padding: 1.25rem; border: 1px solid var(--border) }

.statement :is(th, td) { height: 2.25rem; padding-block: 0.3rem }

@media (width < 40rem) {
  .statement :is(th, td) { padding-inline: 0.25rem; font-size: 0.75rem }
  .statement td:first-child, .statement tbody th { min-width: 5.5rem; white-space: normal; line-height: 1.15 }
  .terms td { align-items: center }
}

.statement tr:has(.total) { --row-background: var(--muted); font-weight: 700 }
.swaps small { display: block }
.cap { display: grid; grid-template-columns: 1fr auto; gap: 0.25rem 0.75rem }
.cap .meter { grid-column: 1 / -1 }

hgroup p { max-width: 52rem }
.terms input { width: 7rem; text-align: end }
.lease-lot { margin-top: 1.25rem }
.lease-lot input { width: 7rem; text-align: end }
.worked-out { display: block; font-size: 0.72rem; white-space: normal }
tr:has(.worked-out) > * { vertical-align: baseline }
.worked-out strong { color: var(--foreground) }
.directions td > input { vertical-align: middle }

.leases small { display: block }
.grounds .time-left { display: block; font-weight: 600 }
.scenarios { max-width: 100%; flex-wrap: wrap; height: auto }
.scenarios > button { flex: none }
.mix { display: inline-flex; gap: 1px; width: 10rem; height: 0.8rem; overflow: hidden; border-radius: 3px; vertical-align: middle }
.mix > * { flex-basis: 0; background: var(--species); print-color-adjust: exact }
main.flow > section.plan { margin-block: 0 1rem }
.plan .row { margin-top: 0.75rem }
.plan input { width: 8rem }

main.flow > .notice {
  display: flex;
  flex-wrap: wrap;
  justify-content: space-between;
  align-items: center;
  gap: 0.5rem 1rem;
  max-width: none;
  margin-block: -0.5rem 1rem;
  padding: 0.4rem 0.4rem 0.4rem 0.9rem;
  border: 1px dashed var(--input);
  border-radius: var(--radius);
  color: var(--muted-foreground);
}

main.flow > .future-trips { max-width: none }
.trips > hgroup { display: flex; flex-wrap: wrap; align-items: baseline; gap: 0.1rem 1rem }
.cards { display: grid; grid-template-columns: repeat(auto-fit, minmax(min(18rem, 100%), 1fr)); gap: 1rem }
