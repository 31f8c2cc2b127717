.bars { display: grid; gap: 0.3rem }
.bar { display: grid; grid-template-columns: 4.2rem minmax(0, 1fr) calc(2.4rem + var(--decimals) * 1ch) 5rem; gap: 0.5rem; align-items: center; color: var(--muted-foreground) }
.bar.inside { color: var(--foreground) }
.share, .tally { text-align: end; font-variant-numeric: tabular-nums }
.tally { color: var(--muted-foreground) }
.track { height: var(--bar-height, 1.1rem); border-radius: 0.2rem; overflow: hidden; background: var(--secondary); print-color-adjust: exact }
.fill { height: 100%; background: var(--cool) }
.above-zero { min-width: 2px }
.inside .fill { background: var(--hot) }

.conditions { display: flex; flex-wrap: wrap; gap: 0.2rem 0.75rem; align-items: end; font-size: 1.05rem; overflow-wrap: anywhere }
.conditions small { display: block; font-size: 0.75rem; font-weight: 400; color: var(--muted-foreground) }
.plus { color: var(--muted-foreground); font-weight: 400 }
