.easel { --columns: 3; display: flex; flex-wrap: wrap; justify-content: center; align-content: center; gap: 0.5rem 0.25rem }
.easel:is([data-slabs="2"], [data-slabs="4"]) { --columns: 2 }
.easel[data-slabs="1"] { --columns: 1.7 }
figure { margin: 0; width: calc(100% / var(--columns) - 0.25rem); container-type: inline-size }
figcaption { margin-top: 0.25rem; color: var(--on-stage); font-size: 0.75rem; text-align: center; font-variant-numeric: tabular-nums }

rect { vector-effect: non-scaling-stroke; stroke-width: 2px }

/* Text is measured in the slab's millimeters, so a smaller picture needs larger letters. */
figure > :global(*) { --largest-letter: 170px }
@container (width > 280px) { figure > :global(*) { --largest-letter: 110px } }
@container (width > 500px) { figure > :global(*) { --largest-letter: 76px } }
.remnant { --letter: var(--largest-letter) }
.tag { --letter: clamp(var(--largest-letter) * 0.55, var(--room) * 0.48, var(--largest-letter)) }
text { font-size: var(--letter); font-weight: 600; text-anchor: middle; dominant-baseline: central; user-select: none }

.cut rect { fill: transparent; stroke: var(--tape) }
.tag circle { r: calc(var(--letter) * 0.92); fill: var(--tape-dark) }
.tag text { fill: white }

.remnant rect { fill: rgb(150 245 190 / 0.13); stroke: var(--remnant); stroke-dasharray: 6 4 }
.remnant text { fill: #d9ffe9; stroke: rgb(10 35 22 / 0.8); stroke-width: calc(var(--letter) / 4); stroke-linejoin: round; paint-order: stroke }

/* The stone gets a layer of its own, so that a drag doesn't paint it again. */
.movable :global(.stone) { will-change: transform }
.movable .cut { cursor: grab; outline: none }
.movable .cut:active { cursor: grabbing }
.movable .cut:is(:hover, :focus-visible) rect { stroke-width: 4px }
.movable .cut:focus-visible circle { stroke: white; stroke-width: 14px }
