.heat { max-height: 75vh }
.heat :global(tbody :is(td, th)) { padding: 3px; border: 0 }
.heat :global(thead th:not(:first-child)) { text-align: center }

.square {
  display: grid; gap: 0; place-content: center; width: 100%; min-width: 5.25rem; height: 4.75rem;
  border-radius: var(--radius); text-align: center; color: var(--foreground);
  background: color-mix(in srgb, light-dark(#f4691a, #b4400a) var(--heat), var(--card));
}
.square b { font-size: 1.2rem }
.square small { color: inherit }
.square[aria-pressed=true] { box-shadow: inset 0 0 0 2px var(--foreground) }

/* A share of a few calls means little, so it gets no color. */
.thin { background: none; border: 1px dashed var(--input); color: var(--muted-foreground) }
