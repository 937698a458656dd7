h2 { font-size: 1.2rem; overflow-wrap: anywhere }
ul { margin: 0; padding: 0.35rem 0.5rem 0.35rem 1rem; border-radius: var(--radius); background: var(--background) }
li { display: grid; grid-template-columns: 4.5rem 1fr auto; align-items: center; gap: 0.5rem; padding-block: 0.25rem }
