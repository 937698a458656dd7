.pair { display: grid; grid-template-columns: repeat(auto-fit, minmax(12rem, 1fr)); align-items: start; gap: 1rem }
.wordings { display: grid; gap: 0.5rem }
.wordings > button { justify-self: start }
.wording-row { display: flex; align-items: start; gap: 0.25rem }
.wording-row > button { margin-top: 1.7rem }
.wording-row > :global(div) { flex: 1; min-width: 0 }
