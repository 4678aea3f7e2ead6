.shortlist { outline: none }
ol, ul { display: grid; margin: 0; padding: 0; list-style: none }
ol { grid-template-columns: repeat(auto-fit, minmax(min(17rem, 100%), 1fr)); gap: 0.6rem }
li, p { margin: 0 }

.option { display: grid; align-content: start; gap: 0.45rem; padding: 0.7rem 0.8rem; border: 1px solid var(--border); border-radius: 0.65rem; break-inside: avoid }
.option:hover, .option:focus-within { border-color: var(--trial) }

.later { display: grid; justify-items: start; gap: 0.35rem; margin-bottom: 0.6rem; padding: 0.7rem 0.8rem; border-radius: 0.65rem; background: var(--free) }

.request { position: relative }
.request + .request { padding-top: 0.45rem; border-top: 1px dashed var(--border) }
.request p { display: grid; overflow-wrap: anywhere }
.request strong { padding-inline-end: 5.5rem }
.request small { color: var(--muted-foreground) }
.request button { position: absolute; inset: -0.35rem -0.45rem auto auto; color: var(--muted-foreground) }
.request + .request button { top: 0.1rem }

.outcome { display: flex; gap: 0.4rem; font-size: 0.8125rem; font-weight: 600; color: var(--primary-text) }
.outcome :global(svg) { flex: none; margin-top: 0.1rem }

h3 { margin: 1rem 0 0.25rem; font-size: 1.05rem }
.refusals li { display: flex; align-items: center; justify-content: space-between; gap: 0.5rem; padding-block: 0.15rem }
.refusals button { flex: none }
