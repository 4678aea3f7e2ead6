ul { display: grid; gap: 0.5rem; margin: 1rem 1.5rem 0; padding: 0; list-style: none; outline: none }
li { display: flex; flex-wrap: wrap; align-items: center; gap: 0.5rem 1.5rem; margin: 0; padding: 0.6rem 0.9rem; border: 1px solid var(--border); border-radius: 0.65rem; background: var(--card) }
p { flex: 0 1 34rem; margin: 0; font-weight: 600; overflow-wrap: anywhere }
