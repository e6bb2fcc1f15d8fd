/* The cards have the same columns as the figures above them, even if there are only two. */
.stats, .highlights { display: grid; grid-template-columns: repeat(4, minmax(0, 1fr)); gap: 1rem 2.5rem }
@media (width < 48rem) { .stats, .highlights { grid-template-columns: repeat(2, minmax(0, 1fr)); gap: 1rem } }
.highlights { margin-top: 2rem }
.good, .bad { padding: 1rem 1.25rem; border-radius: calc(var(--radius) * 1.6) }
.good { background: var(--success-soft) }
.bad { background: var(--destructive-soft) }
.highlights h2, .highlights p { margin: .25rem 0 0 }
