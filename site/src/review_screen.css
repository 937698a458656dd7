article h2 { margin-bottom: 0.25rem; font-size: 1.3rem; overflow-wrap: anywhere }
.effect { padding: 0.65rem 1rem; border-radius: var(--radius); background: var(--background) }
input { flex: 1 1 16rem; width: auto }
.alert { margin: 0 }
