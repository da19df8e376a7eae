@import "stet/look";

@palette { color: #146c94; gray: cool }

:root {
  --font-heading: "Iowan Old Style", "Palatino Linotype", Palatino, Georgia, serif;
  --sea: #0f2f45;
  font-variant-numeric: tabular-nums;
}

h1 { font-size: 1.9rem }
h2 { font-size: 1.25rem }

.shell > header { background: var(--sea) }
main.flow { max-width: 80rem }

/* The grid's package draws these elements, so their rules can't be in the screen's own sheet. */
.trip-grid {
  max-height: 75vh;
  border: 1px solid var(--border);
  border-radius: var(--radius);
}

.trip-grid :is(th, td) { padding-inline: 0.6rem }
.trip-grid th, .trip-grid th * { white-space: pre-line; line-height: 1.25 }
.trip-grid th { padding-block: 0.4rem }
.trip-grid td { height: 2.9rem; line-height: 1.25 }
.trip-grid td small { display: block; font-size: 0.72rem }
.trip-grid :is(.gutted, tr > :last-child) { border-inline-start: 1px solid var(--border) }
