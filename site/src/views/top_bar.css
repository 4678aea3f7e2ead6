header { display: flex; align-items: center; gap: clamp(0.4rem, 2vw, 1.25rem); padding-block: 0.6rem }
.brand { flex: none; font-size: 1.15rem }
.tools { display: flex; margin-inline-start: auto }

/* A phone only has room for the icon, but a screen reader still needs the words. */
@media screen and (max-width: 56rem) {
  .details span { position: absolute; width: 1px; overflow: hidden; clip-path: inset(50%) }
}

@media print {
  .brand span { display: none }
}
