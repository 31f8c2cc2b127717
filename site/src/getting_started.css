.welcome { --gap: 1.75rem; max-width: 52rem; margin: 6vh auto 0 }
.steps { display: grid; gap: 1rem; grid-template-columns: repeat(auto-fit, minmax(13rem, 1fr)); margin: 0; padding: 0 }
.steps li { display: grid; gap: 0.4rem; align-content: start; margin: 0 }
.steps :global(svg) { width: 1.75rem; height: 1.75rem; color: var(--primary-text) }
