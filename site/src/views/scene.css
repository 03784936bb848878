.scene { display: block; width: 100%; touch-action: none; user-select: none; -webkit-user-select: none }

.zone { fill: transparent }
.shaft { cursor: ew-resize }
.free-end, .load { cursor: grab }
.hand { cursor: col-resize }

.hint { opacity: 0.8 }
.hint path { fill: none; stroke: var(--chalk); stroke-width: 1.1; stroke-linecap: round; stroke-linejoin: round }
.hint text { fill: var(--chalk); font: italic 11px var(--font-chalk) }
