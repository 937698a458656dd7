.welcome {
  display: grid;
  grid-template-columns: repeat(auto-fit, minmax(min(22rem, 100%), 1fr));
  place-content: center;
  align-items: center;
  gap: 2.5rem;
  max-width: 64rem;
  min-height: 100dvh;
  margin-inline: auto;
  padding: 1.5rem;
}

.emblem { width: 3rem; height: 3rem; color: var(--primary-text) }
h1 { font-size: clamp(2rem, 5vw, 2.75rem) }
.lead { font-size: 1.1rem; color: var(--muted-foreground) }

.specimen {
  padding-inline-start: 1.25rem;
  border-inline-start: 2px solid var(--border);
  font: 1.2rem/1.8 var(--font-prose);
}
