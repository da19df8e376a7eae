textarea { min-height: 6rem; max-height: 14rem; font-family: ui-monospace, monospace; white-space: pre }
.layouts { display: grid; grid-template-columns: repeat(auto-fit, minmax(min(22rem, 100%), 1fr)); gap: 0.75rem }
figure { margin: 0; min-width: 0 }
figcaption { margin-bottom: 0.25rem; font-weight: 600 }
pre { margin: 0; padding: 0.6rem; font-size: 0.75rem; white-space: pre-wrap; overflow-wrap: anywhere }
.faults { outline: none }
.faults ul { max-height: 40vh; margin-block: 0.5rem 1.25rem; padding: 0; overflow-y: auto; list-style: none }
.faults li { padding-block: 0.3rem; border-bottom: 1px solid var(--border); overflow-wrap: anywhere }
