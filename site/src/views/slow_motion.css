.camera {
  grid-area: camera;
  display: flex;
  flex-direction: column;
  overflow: hidden;
  border-radius: 14px;
  background: #12161f;
  color: #e8ecf3;
}

header, footer, .legend { display: flex; align-items: center; gap: 8px; margin: 0; padding-inline: 16px }
header { justify-content: space-between; padding-block: 12px; border-bottom: 1px solid #ffffff14 }
footer { padding-block: 10px 14px }
h2 { margin: 0; font-size: 1.1rem; white-space: nowrap }
footer button { background: #283042; color: inherit }

.mode, .position { color: #aab4c5; font-variant-numeric: tabular-nums; text-align: right }
.mode { font-size: 0.8125rem }
.mode.live::before { content: "● "; color: #ff5a4d }
.position { margin-left: auto; color: var(--slap) }

.timeline { position: relative; margin: 6px 16px 4px; border-radius: 4px; background: #1b2130 }
.timeline:has(:focus-visible) { outline: 2px solid var(--slap); outline-offset: 2px }
.timeline svg { display: block; width: 100%; height: 56px }
.timeline svg * { vector-effect: non-scaling-stroke }

/* The slider is invisible, and the chart stands in for it. */
.timeline input { position: absolute; inset: 0 -8px; width: calc(100% + 16px); max-width: none; height: 100%; margin: 0; opacity: 0; cursor: ew-resize }

.swing { fill: #3c4863 }
.swoop { fill: none; stroke: #9be8a4; stroke-width: 2; stroke-linejoin: round }
.cursor { stroke: var(--slap); stroke-width: 2 }
.legend { justify-content: space-between; font-size: 0.75rem }
.swing-key { color: #9aa8c7 }
.swoop-key { color: #9be8a4 }
