.desk-top { stroke: #f3d29c; stroke-width: 0.6; stroke-linejoin: round }
.desk-front { fill: #a86f38 }
.desk-side { fill: #84522a }
.grain { fill: none; stroke: #8a5626; stroke-opacity: 0.22; stroke-width: 0.6 }
.carving { fill: #6d421a; opacity: 0.45; font: italic 13px var(--font-chalk) }
.leg { fill: #55606a }
.leg.far { fill: #39434a }

.shadow { fill: #000; opacity: 0.22 }
.skin { fill: #dda074; stroke: #8f5634; stroke-width: 0.8; stroke-linejoin: round }
.crease { fill: none; stroke: #a66842; stroke-width: 0.7; stroke-linecap: round }
.nail { fill: #f3cdb4; stroke: #b97c55; stroke-width: 0.5 }
.sleeve { fill: #a8352c }
.cuff { fill: #c24a3d }
