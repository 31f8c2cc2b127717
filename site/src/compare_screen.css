.compare { display: grid; gap: 2rem; align-items: start; grid-template-columns: minmax(0, 1fr) }
@media (width >= 60rem) {
  .compare { grid-template-columns: minmax(0, 1fr) 29rem }
}

.pickers { display: grid; gap: 0.5rem; grid-template-columns: repeat(3, minmax(0, 1fr)) }
