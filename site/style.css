@import "stet/look";

@palette { color: #c2491d; gray: warm }

:root {
  --paper: light-dark(#f6efe2, #1b1815);
  --chalk: #f1f4ea;
  --slap: #ffd24a;
  --down: #ff9466;
  --up: #6fd3ff;
  --font-heading: "Iowan Old Style", "Palatino Linotype", Georgia, "Liberation Serif", serif;
  --font-chalk: "Chalkboard SE", "Segoe Print", "Comic Sans MS", "Comic Neue", var(--font-heading);
}

html, body { background: var(--paper) }

main {
  display: grid;
  grid-template:
    "header header" auto
    "board camera" auto
    "recorder camera" auto
    "tricks camera" 1fr
    "controls controls" auto
    "shelf shelf" auto / minmax(0, 1.8fr) minmax(0, 1fr);
  gap: 12px;
  max-width: 1360px;
  margin-inline: auto;
  padding: 16px 20px 24px;
}

main > header {
  grid-area: header;
  display: grid;
  grid-template-columns: minmax(0, 1fr) auto;
  align-items: center;
  gap: 12px;
}

h1 { font-size: clamp(1.3rem, 3vw, 2rem); line-height: 1.1 }
hgroup p { color: var(--muted-foreground) }

.tricks { grid-area: tricks; display: flex; flex-wrap: wrap; align-items: center; gap: 8px }
.tricks h2 { margin: 0 4px 0 0; font-size: 1.1rem }
.tricks button, main > header > button { border: 1px solid var(--border); border-radius: 99px; background: var(--card) }
.tricks button[aria-pressed="true"] { background: var(--primary); color: var(--primary-foreground) }

/* At the bottom, a toast would cover the shelf's buttons. */
.toasts { --toasts-inset: 1rem 1rem auto auto }

.keys { margin-left: auto; color: var(--muted-foreground); font-size: 0.8125rem }
.keys kbd { margin-left: 3px }
@media (hover: none) { .keys { display: none } }

@media (max-width: 900px) {
  main { grid-template: "header" "board" "recorder" "tricks" "camera" "controls" "shelf" / minmax(0, 1fr); padding: 12px 10px 20px }
  .keys { display: none }
}

/* The cards of controls have the three rows that aren't named. */
@media (max-width: 560px) {
  main { grid-template-areas: "header" "board" "recorder" "things" "tricks" "camera" "." "." "." "shelf" }
}

@media (max-width: 520px) {
  .tricks { display: grid; grid-template-columns: 1fr 1fr }
  .tricks h2 { grid-column: 1 / -1 }
}
