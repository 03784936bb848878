.plastic_ruler { --top: #a5e4f2; --side: #4aa7c0; --ink: #123c4c }
.wooden_ruler { --top: #fbe9b7; --side: #c79f58; --ink: #4b3210 }
.spoon { --top: #eef1f4; --side: #929ca6 }
.hacksaw_blade { --top: #3f7fe0; --side: #cdd5dc }

.top { fill: var(--top); stroke: var(--side); stroke-width: 0.5; stroke-linejoin: round }
.plastic_ruler .top { fill-opacity: 0.88 }
.front { fill: var(--side) }
.blur .top { fill-opacity: 0.11; stroke-opacity: 0.14 }
.marks { stroke: var(--ink); stroke-width: 0.35 }
.numeral { fill: var(--ink); font: 600 5.5px var(--font-sans); text-anchor: middle }
.hollow { fill: #b9c2cb; stroke: #fff; stroke-width: 0.6 }
.teeth { fill: #dde3e8 }
.hole { fill: #1b2a38 }
