.seat { display: flex; flex: 1; gap: .4rem; align-items: center; min-width: 0 }
.name { flex: 1; font-weight: 550; overflow-wrap: anywhere }
.seat :global(.points) { min-width: 2.25rem; text-align: end }
.seat [aria-pressed=true] { background: var(--primary); color: var(--primary-foreground) }
.row > button { max-width: 100%; height: auto; white-space: normal; overflow-wrap: anywhere; text-align: start }
