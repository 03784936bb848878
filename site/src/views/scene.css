.scene { display: block; width: 100%; touch-action: pan-y; user-select: none; -webkit-user-select: none }

/* Dragging these never scrolls. Chromium ignores touch-action on a shape unless it's a block. */
.shaft, .free-end, .load, .hand, .scene :global(.strip) { display: block; touch-action: none }

.zone { fill: transparent }
.shaft { cursor: ew-resize }
.near-free-end, .free-end, .load { cursor: grab }
.hand { cursor: col-resize }

.hint { opacity: 0.8 }
.hint path { fill: none; stroke: var(--chalk); stroke-width: 1.1; stroke-linecap: round; stroke-linejoin: round }
.hint text { fill: var(--chalk); font: italic 11px var(--font-chalk) }
