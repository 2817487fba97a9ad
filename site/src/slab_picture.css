.slab-picture { position: relative }
.stone, .gap { display: block; width: 100% }
.turned { transform: scaleX(-1) }
.marks { position: absolute; inset: 0; width: 100%; height: 100%; overflow: visible }

.shade { fill: rgb(30 28 26 / 0.3); fill-rule: evenodd }
.edge { fill: none; stroke: rgb(190 182 170 / 0.6); stroke-width: 1px; vector-effect: non-scaling-stroke }
.trace { fill: none; stroke: rgb(190 182 170 / 0.4); stroke-dasharray: 4 4; vector-effect: non-scaling-stroke }

/* A mark is as wide as its flaw, so no cut is ever drawn over one. */
.crayon { fill: none; stroke: var(--flaw); stroke-linecap: round }
.pit .blemish { fill: #2c211b }
.pit .crayon { fill: rgb(255 90 60 / 0.55) }
.stain .blemish { fill: #b3601d; opacity: 0.7 }
.stain .crayon { fill: rgb(190 105 35 / 0.35) }
