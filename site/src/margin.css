aside { display: flex; flex-direction: column; gap: 0.75rem }
h2 { font-size: 1.25rem }
h2 small { font: 0.9rem var(--font-sans) }
ol { margin: 0; padding: 0; list-style: none }

/* Beside a long draft, the notes stay in view and scroll by themselves. */
@media screen and (min-width: 56rem) {
  aside { position: sticky; top: 4.75rem; max-height: calc(100dvh - 6rem) }
  ol { overflow-y: auto; scrollbar-width: thin }
}

/* On a narrow screen the notes are out of sight below the draft, so the selected one comes forward. */
@media screen and (width < 56rem) {
  .note.note.selected {
    position: fixed;
    inset: auto 1rem 4rem;
    z-index: 1;
    background: var(--card);
    filter: drop-shadow(0 4px 16px #00000040);
  }
}

.note {
  display: grid;
  grid-template-columns: auto minmax(0, 1fr);
  gap: 0.25rem 0.65rem;
  margin-bottom: 0.5rem;
  padding: 0.7rem 0.85rem;
  border: 1px solid var(--border);
  border-radius: var(--radius);
  background: var(--card);
}

.note > :not(.note-number) { grid-column: 2 }
.note.selected { border-color: var(--primary-text); box-shadow: inset 0 0 0 1px var(--primary-text) }
.note.waiting { --avoid: var(--waiting); --avoid-wash: var(--waiting-wash); border-style: dashed; border-color: var(--waiting) }
.note.kept { --avoid: var(--foreground); --avoid-wash: var(--muted); --prefer: var(--muted-foreground); background: none }
.note.kept .change .prefer { text-decoration: line-through; font-weight: normal }

.note-number {
  min-width: 1.4rem;
  align-self: start;
  padding-inline: 0.25rem;
  border-radius: 1rem;
  font: 600 0.75rem/1.4rem var(--font-sans);
  text-align: center;
  color: var(--avoid);
  background: var(--avoid-wash);
}

.change { display: block; text-align: start }
.reason { font-size: 0.875rem; color: var(--muted-foreground) }
.offers { --gap: 0.35rem }
.offers button { height: auto; font: 1rem var(--font-prose); white-space: normal; overflow-wrap: anywhere; text-align: start }
.offers button[aria-pressed=true] { color: var(--prefer); background: var(--prefer-wash); border-color: var(--prefer) }
.quoted { font-size: 0.82rem }
.choices { justify-content: space-between; margin-top: 0.25rem }
.choices > * { font-size: 0.82rem; font-weight: normal }
.left-alone { display: grid; grid-template-columns: auto 1fr; gap: 0.5rem; font-size: 0.875rem }
