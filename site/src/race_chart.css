figure { display: grid; grid-template-columns: auto minmax(0, 1fr); gap: .4rem .6rem; margin: 1rem 0 0 }
figcaption, .days { grid-column: 2 }
.scale, .days { display: flex; justify-content: space-between; font-size: .8rem; line-height: 1 }
.scale { flex-direction: column; margin-block: -.4rem; text-align: end }

svg { width: 100%; height: 17rem; overflow: visible; border-block: 1px solid var(--border) }
line, polyline { vector-effect: non-scaling-stroke }
line { stroke: var(--input) }
polyline { fill: none; stroke: var(--line); stroke-width: 2.5; stroke-linejoin: round; stroke-linecap: round }
polyline.dashed { stroke-dasharray: 5 6 }
.faded { opacity: .15 }

button { max-width: 100%; height: auto; white-space: normal; overflow-wrap: anywhere; text-align: start }
.swatch { flex: none; width: 1rem; border-top: 3px solid var(--line) }
.swatch.dashed { border-top-style: dashed }

/* The palette's chart colors have several blues and greens, which blur where lines cross. */
.color-1 { --line: #d69a00 }
.color-2 { --line: #2f7de1 }
.color-3 { --line: #1f9d63 }
.color-4 { --line: #dc4444 }
.color-5 { --line: #9357dd }
.color-6 { --line: #e56fb4 }
.color-7 { --line: #8a6a4f }
.color-8 { --line: #7b8794 }
