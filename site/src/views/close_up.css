.close-up { display: block; width: 100%; margin-block: auto }
.down { --half: var(--down) }
.up { --half: var(--up) }

.wood { fill: #7a5530 }
.whole { fill: #c5ccd6 }
.free { fill: var(--half) }
.extreme { fill: var(--half); opacity: 0.18 }
.finger { fill: #c88f66 }
.nail { fill: #e9c0a5 }

.flash path { stroke: var(--slap); stroke-width: 2.5; stroke-linecap: round }
.flash .contact { stroke-width: 4 }
.flash text { fill: var(--slap); font: italic 700 20px var(--font-heading) }

.length { opacity: 0.7 }
.length.active { opacity: 1 }
.length path { fill: none; stroke: var(--half); stroke-width: 1 }
.length.active path { stroke-width: 2.5 }
.length text { fill: var(--half); font-size: 12.5px; text-anchor: end }
