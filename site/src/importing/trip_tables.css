small { color: var(--muted-foreground); font-weight: 400 }
.trip-heading { font-weight: 400; overflow-wrap: anywhere }
.trip-heading small { display: inline-block }
.trip-heading > span { margin-inline-end: 0.3rem }
.trip-weights { margin: 0; padding: 0; list-style: none; font-weight: 400 }
.trip-weights li { margin: 0 }
.beside { display: grid; justify-items: start; gap: 0.6rem }
.choices { display: flex; gap: 0 1rem }
label { padding-block: 0.3rem }
