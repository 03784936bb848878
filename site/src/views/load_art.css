.putty { fill: #f078a8; stroke: #b23f70; stroke-width: 0.5 }
.shine { fill: none; stroke: #ffc6dc; stroke-width: 0.9; stroke-linecap: round }
.rim { fill: #8a5f12 }
.face { fill: #f5c84c; stroke: #8a5f12; stroke-width: 0.4 }
.stamp { fill: none; stroke: #a97a19; stroke-width: 0.6 }
