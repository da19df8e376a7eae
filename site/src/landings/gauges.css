.gauges {
  display: grid;
  grid-template-columns: repeat(auto-fit, minmax(max(9.5rem, 20%), 1fr));
  gap: 0.75rem;
  padding: 0;
  list-style: none;
}

.gauge { display: flex; flex-direction: column; gap: 0.35rem; margin: 0; padding: 0.9rem 1rem }
.gauge p { margin: 0 }
small { color: var(--muted-foreground) }
.title { display: flex; justify-content: space-between; align-items: baseline; gap: 0.5rem }
.left strong { font-size: 1.55rem; letter-spacing: -0.02em }
.badges { display: flex; flex-wrap: wrap; gap: 0.25rem }
.badges:not(:has(*)) { display: none }
.badge { max-width: 100%; height: auto; white-space: normal }
@media (width < 40rem) { .gauge { padding: 0.7rem } small, .badge { font-size: 0.72rem } }
