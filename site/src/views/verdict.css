/* The sky is clear when one day suits everyone, amber for a split, and red when there's no plan.
   It's blue while a question is open. */
.verdict {
  --sky: light-dark(#d3ece6, #15352f);
  padding: 0;
  overflow: hidden;
  background: linear-gradient(var(--sky), var(--card) 85%);
}

.asking { --sky: light-dark(#dbe2f7, #1f2642) }
.divided { --sky: light-dark(#fbe6c2, #3b2e16) }
.stuck { --sky: light-dark(#f7d9d4, #3f2020) }

header { display: flex; flex-wrap: wrap; align-items: start; gap: 0.75rem 1.5rem; margin: 0; padding: 1.25rem 1.5rem 0 }
hgroup { flex: 1 1 26rem }
h1 { margin: 0; font-size: clamp(1.35rem, 2.4vw, 1.9rem); line-height: 1.2; text-wrap: wrap }
p { margin: 0.3rem 0 0; font-size: 1rem; color: var(--foreground) }
