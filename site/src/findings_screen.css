.complaints { display: flex; flex-wrap: wrap; gap: 0.5rem }
.complaints a { flex: 1 1 auto; display: grid; max-width: 16rem; padding: 0.5rem 0.75rem; border: 1px solid var(--border); border-radius: var(--radius); color: inherit; font-weight: 500; text-decoration: none }
.complaints a:hover { background: var(--secondary) }
.complaints a[aria-current] { border-color: var(--ring); background: var(--selected) }
.complaints small { color: var(--muted-foreground); font-weight: 400 }

.headline { display: grid; gap: 0.4rem; padding: 1.5rem; border-radius: var(--radius); background: var(--secondary) }
.headline > * { margin: 0 }
.headline.found { background: var(--selected) }
.headline h2 { font-size: clamp(1.2rem, 2.4vw, 1.6rem); line-height: 1.25; font-weight: 500; overflow-wrap: anywhere }
.headline em { font-style: normal; font-weight: 700; color: var(--primary-text) }
.known-causes { overflow-wrap: anywhere }
.headline small { color: var(--muted-foreground) }

.findings { display: grid; margin-top: 0.75rem; gap: 2rem; align-items: start; grid-template-columns: repeat(auto-fit, minmax(min(26rem, 100%), 1fr)) }
.guide { max-width: 46rem }
