.facts { display: grid; grid-template-columns: 8.5rem minmax(0, 1fr); gap: 0.75rem 1rem }
.facts > * { margin: 0; overflow-wrap: anywhere; white-space: pre-line }
.facts dt { color: var(--muted-foreground) }
