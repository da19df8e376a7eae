.pair { display: grid; grid-template-columns: repeat(2, minmax(0, 1fr)); gap: 0.75rem }
.weights { display: grid; gap: 0.4rem }

.weight-line {
  display: grid;
  grid-template-columns: repeat(3, minmax(0, 1fr)) minmax(0, 1.35fr);
  gap: 0.5rem;
  align-items: center;
}

.weight-line > :not(:first-child) { text-align: end }
.weight-line input { width: 100%; min-width: 0 }
output { line-height: 1.2 }
output small { display: block; font-size: 0.72rem }
.delete { margin-inline-end: auto }
