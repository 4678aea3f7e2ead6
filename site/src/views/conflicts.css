.conflicts { margin: 1rem 1.5rem 0; padding: 0.6rem 0.9rem; border: 1px solid var(--border); border-radius: 0.65rem; background: var(--card); overflow-wrap: anywhere }
p { margin: 0; font-weight: 600 }
ul { margin: 0.25rem 0 0 }
li { margin: 0 }
