.slab-picture { position: relative }
.stone { display: block; width: 100%; will-change: transform }
.stone.turned { transform: scaleX(-1) }

.edge { fill: none; stroke: rgb(150 142 130 / 0.7); stroke-width: 1px; vector-effect: non-scaling-stroke }

.crayon { fill: none; stroke: var(--flaw); stroke-linecap: round; vector-effect: non-scaling-stroke; stroke-width: 1.5px }
.crack .crayon { stroke-width: 2.5px }
.crack .mark { stroke: #3a0c06; stroke-linecap: round }
.pit .mark { fill: #2c211b }
.stain .mark { fill: #b3601d; opacity: 0.7 }
.stain .crayon { fill: rgb(190 105 35 / 0.28) }
