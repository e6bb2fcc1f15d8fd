.highlights { display: grid; grid-template-columns: repeat(auto-fit, minmax(10rem, 1fr)); gap: .75rem }
.good, .bad { padding: 1rem 1.25rem; border-radius: calc(var(--radius) * 1.6) }
.good { background: var(--success-soft) }
.bad { background: var(--destructive-soft) }
.highlights h2, .highlights p { margin: .25rem 0 0 }
