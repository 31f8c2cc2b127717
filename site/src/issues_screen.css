.issue h2, .subject h3 { min-width: 0; overflow-wrap: anywhere }
.issue h4 { margin: 0; font-size: 0.8rem; font-weight: 500; color: var(--muted-foreground) }
.issue-body { display: grid; gap: 1.5rem 3rem; align-items: start; grid-template-columns: minmax(0, 1fr) }
@media (width >= 50rem) {
  .issue-body { grid-template-columns: minmax(0, 3fr) minmax(0, 2fr) }
}
.issue-body > .stack { --gap: 0.75rem }

.subject { --gap: 0.5rem 2.5rem }
.subject > h3 { font-size: 1.05rem }
.subject small { display: block; font-size: 0.75rem; font-weight: 400; color: var(--muted-foreground) }

.issue-body > .chart { --gap: 0.4rem }
.weeks { display: grid; grid-auto-flow: column; grid-auto-columns: minmax(0, 1fr); gap: 0.4rem; align-items: end; min-height: 8.5rem; margin: 0; padding: 0; list-style: none; border-bottom: 1px solid var(--border) }
.weeks li { margin: 0; text-align: center; font-size: 0.8rem; font-variant-numeric: tabular-nums }
.column { height: calc(var(--height) * 7rem); border-radius: 0.2rem 0.2rem 0 0; background: var(--hot); print-color-adjust: exact }
