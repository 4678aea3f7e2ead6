@import "stet/look";
@import "./calendar.css";

@palette { color: #1d6b5f; gray: warm }

:root {
  --font-heading: "Iowan Old Style", Charter, Georgia, "Liberation Serif", serif;
  --radius: 0.55rem;
  --paper: light-dark(#f6f3ec, #151412);
  --free: light-dark(#dcefdf, #22402f);
  --kerb: light-dark(#a9bd9a, #4a5c44);
  --pinned: light-dark(#27346b, #b3c0f7);
  --trial: light-dark(#8a3fb0, #d3a2ee);
  --bridge: #e39a22;
  --bridge-soft: light-dark(#fdebc8, #46330f);
  --bridge-text: light-dark(#704300, #f8cf86);
  --both: light-dark(#0b5cad, #8cc4ff);
  --both-soft: light-dark(#e0efff, #12304f);
}

html, body { background: var(--paper) }

.page { max-width: 92rem; margin-inline: auto; padding: 0 clamp(0.6rem, 2vw, 1.5rem) 2rem }
main { display: grid; grid-template-columns: minmax(0, 1fr); gap: 1rem }

.panel {
  min-width: 0;
  padding: 1rem 1.25rem;
  border: 1px solid var(--border);
  border-radius: 0.9rem;
  background: var(--card);
}

.panel h2 { margin: 0; font: 700 1.35rem var(--font-heading) }
.payments :is(table, tr, th, td) { background: var(--card) }
.payments td { white-space: normal }
.payments .badge { margin-inline: 0.25rem 0; vertical-align: baseline }
main > .alert { margin: 0 }
.hint { margin: 0.15rem 0 0.75rem; font-size: 0.875rem; color: var(--muted-foreground) }

@media screen and (min-width: 75rem) {
  main { grid-template-columns: minmax(0, 1fr) 22.5rem }
  .verdict, main > .alert, .payments { grid-column: 1 / -1 }
}

.form-dialog { width: min(42rem, 100vw - 1.5rem); max-width: none }
.form-dialog form { max-width: none }
.form-dialog h2 { font-family: var(--font-heading); font-size: 1.5rem; overflow-wrap: anywhere }
.fields { display: grid; grid-template-columns: repeat(auto-fit, minmax(9rem, 1fr)); align-items: start; gap: 0.75rem }
.fields.range { align-items: end }
.spans { outline: none }

@media print {
  html, body { background: none; print-color-adjust: exact }
  .screen-only { display: none !important }
  .panel { break-inside: avoid }
}
