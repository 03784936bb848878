h2, h3, p, ul { margin: 0 }
h2 { font-size: 1.1rem }

.recorder { grid-area: recorder; display: flex; align-items: center; gap: 10px }
.recorder button { flex: none; min-width: 6.75em; border: 1px solid var(--border); border-radius: 99px; background: var(--card) }
.recorder :global(svg) { color: #d92d20; fill: currentColor }
.recorder.on button { background: var(--primary); color: var(--primary-foreground) }
.recorder.on :global(svg) { color: inherit }
[role="timer"] { flex: none; font-weight: 600; font-variant-numeric: tabular-nums }
[role="status"] { min-width: 0; color: var(--muted-foreground); overflow-wrap: anywhere }

.shelf { grid-area: shelf; display: grid; gap: 8px; outline: none }
ul { display: grid; grid-template-columns: repeat(auto-fill, minmax(min(100%, 380px), 1fr)); gap: 12px; padding: 0; list-style: none }
.card { position: relative; overflow: hidden; display: grid; align-content: space-between; gap: 8px; margin: 0; padding: 12px 16px; border-radius: 14px }

.summary { display: flex; align-items: baseline; justify-content: space-between; gap: 12px }
h3 { min-width: 0; font-size: 1rem; white-space: pre-wrap; overflow-wrap: anywhere }
.facts { flex: none; color: var(--muted-foreground); font-variant-numeric: tabular-nums }

.buttons { display: flex; flex-wrap: wrap; align-items: center; gap: 6px }
.buttons button { padding-inline: 0.65em }
.ghost { margin-inline: -3px }
.play { min-width: 7.1em; background: var(--primary); color: var(--primary-foreground) }
progress { position: absolute; inset: auto 0 0; width: 100%; height: 4px; border-radius: 0 }

.sent { grid-column: 1 / -1 }
.sent.card { grid-template-columns: auto minmax(0, 1fr) auto; align-items: center; gap: 0 16px; padding-block: 10px; border-color: var(--primary) }
.sent .summary { justify-content: start }
.sent [role="status"] { grid-column: 1 / -1 }

@media (max-width: 700px) {
  .sent.card { grid-template-columns: minmax(0, 1fr) auto; column-gap: 8px }
  .sent .summary { grid-area: 2 / 1 / auto / -1; justify-content: space-between; margin-top: 6px }
}
