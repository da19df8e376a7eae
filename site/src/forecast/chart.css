header { display: flex; flex-wrap: wrap; justify-content: space-between; align-items: baseline; gap: 0.5rem 1.5rem }
.legend { display: flex; flex-wrap: wrap; gap: 0.25rem 1rem; margin: 0; padding: 0; list-style: none }
.legend li { margin: 0 }
small, .area { color: var(--muted-foreground) }

.area { position: relative; height: 17rem; margin: 2rem 0.5rem 2rem 2.6rem; font-size: 0.75rem }
svg { position: absolute; inset: 0; width: 100%; height: 100% }
polyline { fill: none; stroke: var(--species); stroke-width: 2.5; stroke-linejoin: round; vector-effect: non-scaling-stroke }
.ahead { stroke-dasharray: 6 5; stroke-width: 2 }

.level { position: absolute; inset-inline: 0; border-top: 1px solid var(--border) }
.level span { position: absolute; right: calc(100% + 0.4rem); translate: 0 -55% }
.level.full { border-color: var(--foreground); color: var(--foreground); font-weight: 700 }
.tick { position: absolute; top: calc(100% + 0.3rem); translate: -50% }

.now { position: absolute; inset-block: 0; border-left: 1px solid var(--muted-foreground) }
.now span { position: absolute; bottom: 100%; translate: -50% -0.15rem; color: var(--foreground); font-weight: 600 }

.lease-zone {
  position: absolute;
  inset-block: 0;
  right: 0;
  border-left: 2px solid var(--destructive);
  background: color-mix(in srgb, var(--destructive) 8%, transparent);
}

.lease-zone span { position: absolute; right: 0.4rem; bottom: 0.3rem; color: var(--destructive); font-weight: 600; white-space: nowrap }
