.traits { display: grid; gap: 1rem; grid-template-columns: repeat(auto-fill, minmax(min(20rem, 100%), 1fr)) }
.traits > .card { display: flex; flex-direction: column }
.retired-trait { background: var(--muted); border-style: dashed }
.chips { --gap: 0.4rem }
.entry { border-radius: 1rem; font-weight: 400; white-space: normal }
.add { display: grid; grid-template-columns: 1fr auto; gap: 0.5rem; align-items: start; max-width: 24rem; margin-top: auto }
.add input { width: 100% }
.add :global(.form-error) { grid-column: 1 / -1 }
