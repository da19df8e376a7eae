.pair { display: grid; grid-template-columns: repeat(2, minmax(0, 1fr)); gap: 0.75rem }
.weights { display: grid; gap: 0.4rem }

.weight-line {
  display: grid;
  grid-template-columns: repeat(3, minmax(0, 1fr)) minmax(0, 1.35fr);
  gap: 0.5rem;
  align-items: center;
}

.weight-line > :not(:first-child) { text-align: end }
.weight-line input { width: 100%; min-width: 0 }
output { line-height: 1.2 }
output small { display: block; font-size: 0.72rem }
.alert { scroll-margin-block: 1rem }
.delete { margin-inline-end: auto }

@media (width < 30rem) {
  .weight-line { grid-template-columns: 5.2rem 1fr 1fr 4.6rem; gap: 0.3rem; font-size: 0.85rem }
  .weight-line input { padding-inline: 0.35rem }
  .weight-line.muted { font-size: 0.72rem }
}
