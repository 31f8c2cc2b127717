.question { display: grid; gap: 0.4rem 1rem; align-items: baseline }
.question > span { font-weight: 500; overflow-wrap: anywhere }
.complaint { padding-bottom: 1.1rem; border-bottom: 1px solid var(--border) }
@media (width >= 40rem) {
  .question { grid-template-columns: 8.5rem minmax(0, 1fr) }
}

/* Each radio button is invisible and covers its label, so it still takes the keys and the clicks. */
.options { display: flex; flex-wrap: wrap; gap: 0.4rem }
.options label {
  position: relative; display: block; min-height: 0; padding: 0.4rem 0.85rem;
  border: 1px solid var(--input); border-radius: 1.1rem; font-weight: 400;
}
.options input { position: absolute; inset: 0; width: 100%; height: 100%; margin: 0; opacity: 0; cursor: pointer }
.options label:hover { background: var(--secondary) }
.options label:has(:focus-visible) { outline: 2px solid var(--ring); outline-offset: 2px }
.options label:has(:checked) { background: var(--primary); border-color: var(--primary); color: var(--primary-foreground) }
.options .unknown { border-style: dashed; color: var(--muted-foreground) }
.options label.unknown:has(:checked) { background: var(--accent); border-color: var(--input); color: var(--foreground) }
.question :global(.field-error) { grid-column: -2; flex-basis: 100% }
