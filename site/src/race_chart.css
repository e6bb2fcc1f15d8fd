figure { display: grid; grid-template-columns: auto minmax(0, 1fr); gap: .4rem .6rem; margin: 0 }
figcaption, .days { grid-column: 2 }
.scale, .days { display: flex; justify-content: space-between; font-size: .8rem; line-height: 1 }
.scale { flex-direction: column; margin-block: -.4rem; text-align: end }

svg { width: 100%; height: 17rem; overflow: visible; border-block: 1px solid var(--border) }
line, polyline { vector-effect: non-scaling-stroke }
line { stroke: var(--input) }
polyline { fill: none; stroke: var(--line); stroke-width: 2.5; stroke-linejoin: round; stroke-linecap: round }
polyline.dashed { stroke-dasharray: 5 6 }
.faded { opacity: .15 }

.swatch { width: 1rem; border-top: 3px solid var(--line) }
.swatch.dashed { border-top-style: dashed }
.color-1 { --line: var(--chart-1) }
.color-2 { --line: var(--chart-2) }
.color-3 { --line: var(--chart-3) }
.color-4 { --line: var(--chart-4) }
.color-5 { --line: var(--chart-5) }
.color-6 { --line: var(--chart-6) }
.color-7 { --line: var(--chart-7) }
.color-8 { --line: var(--chart-8) }
