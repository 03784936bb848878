.controls {
  grid-area: controls;
  display: grid;
  grid-template-columns: repeat(4, minmax(0, 1fr));
  gap: 12px;
}

@media (max-width: 1080px) { .controls { grid-template-columns: repeat(2, minmax(0, 1fr)) } }

/* On a phone, the choice of strip leaves the other cards, to be in view with the desk. */
@media (max-width: 560px) {
  .controls { display: contents }
  .things { grid-area: things }
}

.card { display: grid; align-content: start; gap: 8px; padding: 14px 16px; border-radius: 14px }
h2 { font-size: 1.1rem; line-height: 24px }

.choices { display: grid; grid-template-columns: 1fr 1fr; gap: 8px }
.choices button { flex-direction: column; gap: 7px; height: auto; min-height: 54px; padding: 6px }
button[aria-pressed="true"] { border-color: var(--primary); background: var(--selected); box-shadow: 0 0 0 1px var(--primary) }

.swatch { width: 72px; height: 11px; border-radius: 1px }
.plastic_ruler, .wooden_ruler {
  background: repeating-linear-gradient(90deg, transparent 0 4px, #0009 4px 5px) bottom / 100% 45% no-repeat;
}
.plastic_ruler { background-color: #86d3e6 }
.wooden_ruler { background-color: #e9c985 }
.spoon {
  background:
    radial-gradient(closest-side, #c9d0d7 60%, #8d97a1 94%, transparent) right / 22px 100% no-repeat,
    linear-gradient(#b4bcc4, #8d97a1) left / 54px 4px no-repeat;
}
.hacksaw_blade {
  background:
    linear-gradient(#3f7fe0 0 0) top / 100% 7px no-repeat,
    conic-gradient(from -35deg at bottom, #8d97a1 70deg, transparent 0) bottom / 4px 4px repeat-x;
}

.slider { display: grid; grid-template-columns: 1fr auto; gap: 0; align-content: start; font-weight: 400 }
.slider input { grid-column: 1 / -1; width: 100% }
.amount { color: var(--muted-foreground); font-variant-numeric: tabular-nums }

.switch { display: flex; flex-direction: row; align-items: center; justify-content: space-between; width: 100%; font: inherit }
.off .slider input { filter: grayscale(1); opacity: 0.6 }
