.street {
  --ground: 8rem;
  display: flex;
  margin: 0;
  padding: 0;
  list-style: none;
  overflow-x: auto;
  background: linear-gradient(transparent var(--ground), var(--kerb) 0 calc(var(--ground) + 5px), var(--card) 0);
}

li { position: relative; flex: 1 0 11.25rem; margin: 0; padding: 2rem 0.5rem 0.9rem }

.plot { display: grid; justify-items: center; gap: 0; width: 100%; text-align: center }
.plot strong { margin-top: 1.1rem; overflow-wrap: anywhere }
.plot strong :global(svg) { width: 0.75rem; height: 0.75rem; margin-left: 0.4rem; vertical-align: 0; color: var(--muted-foreground) }
.plot:hover { background: none }
.plot:hover strong { color: var(--primary-text); text-decoration: underline }
.vacant { padding-bottom: 2.5rem; opacity: 0.3; filter: grayscale(1) }
.plot small { color: var(--muted-foreground); overflow-wrap: anywhere }

.bridging, .owning-both, .tag {
  display: inline-flex;
  align-items: center;
  gap: 0.3rem;
  padding: 0.2rem 0.65rem;
  border-radius: 1rem;
  font-size: 0.8125rem;
  font-weight: 600;
  white-space: nowrap;
}

/* These sit on the kerb, so that the page doesn't jump when they come and go. */
.bridging, .owning-both { position: absolute; top: calc(var(--ground) - 0.85rem) }
.bridging { border: 1.5px solid var(--bridge); background: var(--bridge-soft); color: var(--bridge-text) }

/* On one line, this would run into its neighbours. */
.owning-both {
  width: 8rem;
  padding-inline: 0.4rem;
  translate: 0 -0.6rem;
  border: 1.5px solid var(--both);
  border-radius: 0.25rem;
  line-height: 1.15;
  white-space: normal;
  background: var(--both-soft);
  color: var(--both);
}

.sale { position: absolute; z-index: 1; top: 1.4rem; left: 0; translate: -50%; display: grid; justify-items: center }
.tag { border: 1.5px solid var(--primary); background: var(--card); color: var(--primary-text) }
button.tag:hover { box-shadow: 0 2px 8px #0003 }
.tag[aria-pressed="true"] { border-color: var(--pinned); background: var(--pinned); color: var(--card) }
.tag.unknown { border: 1.5px dashed var(--muted-foreground); color: var(--muted-foreground) }

.arrow {
  position: absolute;
  top: 3.6rem;
  display: grid;
  justify-items: center;
  font-size: 0.75rem;
  line-height: 1;
  color: var(--muted-foreground);
}

.arrow :global(svg) { width: 1.4rem; height: 1.4rem }

@media print {
  .street { flex-wrap: wrap; overflow: visible; background: none }
  li { flex: 1 0 8rem }
  .sale { top: 0.4rem; left: 50% }
  .arrow, .plot strong :global(svg) { display: none }
}

/* On a phone, the street runs down the screen. */
@media screen and (max-width: 40rem) {
  .street { display: block; padding: 0.5rem 1rem 1rem; background: none }
  li { padding: 0 }
  .plot { grid-template-columns: 4.5rem 1fr; column-gap: 0.75rem; justify-items: start; text-align: start }
  .plot > :global(svg) { grid-row: span 3; width: 4.5rem; height: 3.75rem }
  .plot strong { margin-top: 0.7rem }
  .bridging, .owning-both, .sale, .arrow { position: static; translate: none }
  .owning-both { width: auto }
  .sale { grid-template-columns: 4.5rem auto; justify-content: start; align-items: center; gap: 0.75rem; margin-block: 0.5rem 0.1rem }
  .arrow { order: -1; display: flex; align-items: center }
  .arrow :global(svg) { rotate: 90deg }
}
