.game { display: flex; flex-direction: column; gap: .75rem }
p, h3 { margin: 0 }
header, footer { margin: 0; padding: 0; display: flex; gap: .5rem; justify-content: space-between; align-items: start }
header { flex-wrap: nowrap }
footer { flex-wrap: wrap; align-items: center; margin-top: auto }
h3 { font-size: 1.2rem }
h3 a { color: inherit; text-decoration: none }
h3 a:hover { text-decoration: underline }
.facts, .signatures, .remark { font-size: .85rem; overflow-wrap: anywhere }
.logged-as { font-size: .8rem; overflow-wrap: anywhere }
.signatures { flex: 1 1 5rem }
.badge { flex: none }

.finishers { display: grid; gap: .3rem; margin: 0; padding: 0; list-style: none }
.finishers li { display: flex; gap: .6rem; align-items: center; margin: 0 }
.name { flex: 1; overflow-wrap: anywhere }

.waiting { border-style: dashed; border-color: var(--warning-mark) }
.struck :global(.points) { color: var(--muted-foreground); text-decoration: line-through }
.remark { padding: .5rem .75rem; border-radius: var(--radius); background: var(--warning-soft) }
