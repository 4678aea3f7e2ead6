footer { padding: 1.5rem 1.25rem 0; font-size: 0.875rem; color: var(--muted-foreground) }
ol { display: grid; grid-template-columns: repeat(auto-fit, minmax(15rem, 1fr)); gap: 0.75rem 3rem; margin: 0; padding-left: 1.1rem }
li { margin: 0 }
strong, li::marker { font-weight: 700; color: var(--foreground) }
p { margin: 1.25rem 0 0; font-size: 0.8125rem }
