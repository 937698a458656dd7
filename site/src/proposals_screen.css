.proposal { padding-block: 0.9rem }
.wording { margin-bottom: 0.25rem; font-size: 1.2rem }
.byline { font-size: 0.875rem; overflow-wrap: anywhere }
q { color: var(--foreground) }
