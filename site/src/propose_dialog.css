.words {
  display: flex;
  flex-wrap: wrap;
  gap: 0.3rem;
  padding: 0.85rem;
  border-radius: var(--radius);
  background: var(--background);
}

.words > * { padding: 0.3rem 0.55rem; font: 1.1rem/1.4 var(--font-prose); align-content: center }
.words > [aria-pressed=true] { border-color: var(--primary-text); background: var(--protected-wash) }
.words > .signs { padding-inline: 0; font-weight: 600; overflow-wrap: anywhere }
.matched { border-radius: var(--radius); color: var(--primary-foreground); background: var(--primary) }
.privacy { display: grid; grid-template-columns: auto 1fr; gap: 0.5rem; font-size: 0.875rem }
