.banner {
  position: relative;
  isolation: isolate;
  display: grid;
  gap: 0.35rem;
  padding: 1.25rem 1.5rem;
  overflow: hidden;
  border-radius: calc(var(--radius) * 1.5);
  background: linear-gradient(115deg, var(--sea) 30%, #14587a);
  color: #eaf5fb;
  print-color-adjust: exact;
  --signal: #7fe0c3;
}

.banner :is(p, h2) { margin: 0 }
.last-line { display: flex; flex-wrap: wrap; align-items: baseline; gap: 0.25rem 0.75rem }
.last-line :global(a) { color: inherit }
.banner.is-warning { --signal: #ffc370 }
.premise { color: var(--signal); font-size: 0.78rem; font-weight: 700; letter-spacing: 0.06em; text-transform: uppercase }
h2 { font-family: var(--font-heading); font-size: clamp(1.4rem, 3vw, 1.9rem); line-height: 1.15; color: inherit }
.advice, .time-left, .timing { max-width: 56rem; font-size: 0.95rem }
.time-left { color: #ffc370; font-weight: 600 }
.timing { color: #b5d3e3; font-size: 0.9rem }

svg { position: absolute; z-index: -1; inset-block: 0; inset-inline-end: 0; width: 19rem; height: 100% }
.line { fill: none; stroke: #8fd0e8; stroke-width: 1; opacity: 0.5 }
.fish { fill: #8fd0e8; opacity: 0.45 }
.fish.bycatch { fill: var(--signal); opacity: 0.85 }
@media (width < 78rem) { svg { display: none } }
