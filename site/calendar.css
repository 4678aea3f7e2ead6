/* The calendar's views are in several files, so they share this sheet. */
.calendar {
  --line: var(--primary-text);
  --hatch: light-dark(#cfcabf, #4a463f);
  --danger-hatch: light-dark(#e8a79f, #7a3a34);

  &.trial { --line: var(--trial) }
  h2 small { font: 600 0.875rem var(--font-sans); letter-spacing: 0; margin-left: 0.3rem; color: var(--trial) }

  .scroller { overflow-x: auto; scroll-padding-left: var(--label-width); --label-width: 11.5rem; padding-bottom: 0.25rem }
  .days { min-width: min-content; user-select: none; isolation: isolate }
  .lane { display: flex }

  .label {
    position: sticky;
    left: 0;
    z-index: 3;
    flex: none;
    display: grid;
    align-content: center;
    width: var(--label-width);
    padding-right: 0.5rem;
    line-height: 1.25;
    background: var(--card);

    > * { overflow: hidden; text-overflow: ellipsis; white-space: nowrap }
    small { font-size: 0.75rem; color: var(--muted-foreground) }
  }

  .completion .label { padding-left: 0.75rem; small { color: var(--primary-text) } }
  .label small.owning-both { white-space: normal; color: var(--both) }
  .asked .label strong { color: var(--trial) }

  .cell {
    position: relative;
    flex: 1 0 auto;
    display: grid;
    place-items: center;
    width: 1.3rem;
    height: 2rem;
    min-height: 0;
    margin-left: 2px;
    padding: 0;
    border-radius: 4px;
    outline-offset: -2px;
  }

  .new-week { margin-left: 8px }
  .household .cell { height: 2.5rem }
  .completion .cell:not(:has(i))::before { content: ""; width: 3px; height: 3px; border-radius: 50%; background: var(--hatch) }
  .past:not(.moving, :has(i)) { opacity: 0.4 }
  button.cell.brushed, button.cell.brushed:hover { box-shadow: inset 0 0 0 2.5px var(--pinned) }
  button.cell:hover { box-shadow: inset 0 0 0 1.5px var(--muted-foreground) }

  .dates .label { align-content: end; padding-bottom: 0.4rem }
  .dates .cell { height: auto; margin-block: 1.25rem 0.25rem; padding-block: 0.15rem; font-size: 0.8125rem; line-height: 1.15 }
  .dates .cell small { font-size: 0.6875rem; color: inherit }
  .dates .moving { background: var(--line); color: var(--card) }
  .month { position: absolute; bottom: calc(100% + 0.15rem); left: 0; font-size: 0.6875rem; font-weight: 700; color: var(--muted-foreground) }

  .slot { background: var(--free) }
  .is-notice { background: repeating-linear-gradient(135deg, var(--hatch) 0 1.5px, var(--paper) 0 6px) }
  .is-expired { background: repeating-linear-gradient(45deg, var(--danger-hatch) 0 1.5px, light-dark(#fcebe8, #2c1917) 0 6px) }
  .is-away { background: light-dark(#8b8f98, #5a5e68); color: #fff }
  .is-away::before { content: "×" }

  i { position: absolute; z-index: 1; pointer-events: none }
  .money-in, .money-out { left: calc(50% - 2px); width: 4px; background: var(--line) }
  .money-in { top: -0.85rem; bottom: 50% }
  .money-out { top: 50%; bottom: -0.85rem }
  .wait { inset: calc(50% - 4px) -8px; border-radius: 4px; background: var(--bridge) }
  /* Two rails for two homes, so that it can be told from renting without its colour. */
  .overlap { inset: calc(50% - 6px) -8px; border-block: 3px solid var(--both); background: var(--both-soft) }
  :is(.wait, .overlap).begins { left: calc(50% - 4px) }
  :is(.wait, .overlap).ends { right: calc(50% - 4px) }
  .opening { width: 10px; height: 10px; border: 2px solid var(--primary-text); border-radius: 50% }
  &.trial .days .opening { visibility: hidden }

  .stop { z-index: 2; display: grid; place-items: center; width: 1.45rem; height: 1.45rem; border-radius: 50%; background: var(--line); color: var(--card) }
  .stop svg { width: 0.85rem; height: 0.85rem }
  .stop.pinned { background: var(--pinned) }

  .legend { display: flex; flex-wrap: wrap; gap: 0.3rem 1rem; margin: 0.75rem 0 0; padding: 0; font-size: 0.8125rem; color: var(--muted-foreground) }
  .legend li { display: flex; align-items: center; gap: 0.35rem; margin: 0 }
  .swatch { position: relative; display: grid; place-items: center; width: 1.1rem; height: 1.1rem; border-radius: 3px; line-height: 1 }
  .swatch :is(.wait, .overlap) { inset-inline: 0 }

  @media screen and (max-width: 40rem) {
    .scroller { --label-width: 8.75rem }
    .label strong { font-size: 0.8125rem }
  }

  /* Paper can't scroll, so the days shrink to fit it. */
  @media print {
    .hint { display: none }
    .scroller { --label-width: 9rem; overflow: visible }
    .days { min-width: 0 }
    .cell { width: 0 }
    .household .cell, .completion .cell { height: 1.8rem }
  }
}
