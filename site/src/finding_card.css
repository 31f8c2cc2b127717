.finding { --gap: 0.75rem }
.weak { --hot: var(--faded-hot); --cool: var(--faded-cool); box-shadow: none }
.gap { font-variant-numeric: tabular-nums; white-space: nowrap }
.halves { display: flex; flex-wrap: wrap; gap: 0.15rem 1.25rem; margin: 0; padding: 0; list-style: none; color: var(--muted-foreground) }
.halves li { margin: 0 }
.links { --gap: 0.25rem 1.25rem }
.halves, .links { font-size: 0.8rem }
.links button { font-size: inherit }
.recorded { margin: 0; font-weight: 500; overflow-wrap: anywhere }
