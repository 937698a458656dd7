.desk { display: grid; grid-template-columns: minmax(0, 1fr); align-items: start; gap: 1.5rem }

@media (min-width: 56rem) {
  .desk { grid-template-columns: minmax(0, 1fr) 23rem }
}

.sheet {
  border: 1px solid var(--border);
  border-radius: var(--radius);
  background: var(--card);
  box-shadow: 0 1px 2px #0000000a, 0 8px 24px #0000000a;
}

.toolbar {
  display: flex;
  align-items: center;
  justify-content: space-between;
  gap: 1rem;
  padding-inline: 1rem;
  border-bottom: 1px solid var(--border);
}

.toolbar :global([role=tablist]) { margin: 0; border: 0; box-shadow: none }
.toolbar :global([role=tab]) { min-height: 3.25rem }
.sheet :global([role=tabpanel]) { margin: 0; padding: 0 }
