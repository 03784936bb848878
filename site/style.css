@import "stet/look";

@palette { color: #c2491d; gray: warm }

:root {
  --paper: light-dark(#f6efe2, #1b1815);
  --chalk: #f1f4ea;
  --slap: #ffd24a;
  --down: #ff9466;
  --up: #6fd3ff;
  --font-heading: "Iowan Old Style", "Palatino Linotype", Georgia, "Liberation Serif", serif;
  --font-chalk: "Chalkboard SE", "Segoe Print", "Comic Sans MS", "Comic Neue", var(--font-heading);
}

html, body { background: var(--paper) }

main {
  display: grid;
  grid-template:
    "header header" auto
    "board camera" auto
    "recorder camera" auto
    "tricks camera" 1fr
    "controls controls" auto
    "shelf shelf" auto / minmax(0, 1.8fr) minmax(0, 1fr);
  gap: 12px;
  max-width: 1360px;
  margin-inline: auto;
  padding: 16px 20px 24px;
}

main > header {
  grid-area: header;
  display: grid;
  grid-template-columns: minmax(0, 1fr) auto;
  align-items: center;
  gap: 12px;
}

h1 { font-size: clamp(1.3rem, 3vw, 2rem); line-height: 1.1 }
hgroup p { color: var(--muted-foreground) }

.board {
  grid-area: board;
  position: relative;
  container-type: inline-size;
  align-self: start;
  overflow: hidden;
  border-radius: 14px;
  color: var(--chalk);
  background:
    radial-gradient(40% 30% at 72% 28%, #ffffff10, transparent),
    radial-gradient(30% 24% at 88% 74%, #ffffff0b, transparent),
    radial-gradient(120% 120% at 55% 35%, #2f5546, #1b352c);
}

.twang {
  position: absolute;
  right: 16px;
  bottom: 16px;
  height: auto;
  padding: 0.5em 1.3em;
  border: 0;
  border-radius: 99px;
  background: var(--slap);
  color: #2b2105;
  font-size: clamp(0.9rem, 2.5cqw, 1.25rem);
  font-weight: 700;
  box-shadow: 0 3px 0 #b08a17;
}

.twang:active { translate: 0 2px; box-shadow: 0 1px 0 #b08a17 }

/* On a small board, Twang goes under the desk, clear of the hints and of a long strip's dip. */
@media (max-width: 520px), (orientation: landscape) and (max-height: 500px) {
  .twang { right: auto; left: 10px; bottom: 9px; min-height: 0; padding-block: 0.45em }
}

.tricks { grid-area: tricks; display: flex; flex-wrap: wrap; align-items: center; gap: 8px }
.tricks h2 { margin: 0 4px 0 0; font-size: 1.1rem }
.tricks button, main > header > button { border: 1px solid var(--border); border-radius: 99px; background: var(--card) }
.tricks button[aria-pressed="true"] { background: var(--primary); color: var(--primary-foreground) }

/* At the bottom, a toast would cover the shelf's buttons. */
.toasts { --toasts-inset: 1rem 1rem auto auto }

.keys { margin-left: auto; color: var(--muted-foreground); font-size: 0.8125rem }
.keys kbd { margin-left: 3px }
@media (hover: none) { .keys { display: none } }

@media (max-width: 900px) {
  main { grid-template: "header" "board" "recorder" "tricks" "camera" "controls" "shelf" / minmax(0, 1fr); padding: 12px 10px 20px }
  .keys { display: none }
}

/* The cards of controls have the three rows that aren't named. */
@media (max-width: 560px) {
  main { grid-template-areas: "header" "board" "recorder" "things" "tricks" "camera" "." "." "." "shelf" }
}

@media (max-width: 520px) {
  .board { margin-inline: -10px; border-radius: 0 }
  .tricks { display: grid; grid-template-columns: 1fr 1fr }
  .tricks h2 { grid-column: 1 / -1 }
}

/* Where there's room below it, the desk stays in view, to be twanged while the controls are changed. */
@media (max-width: 520px) and (orientation: portrait) {
  .board { position: sticky; top: 0; z-index: 1 }
  html { scroll-padding-top: 60vw }
}

/* In a low window the board shrinks to fit under the heading. Below 240 pixels Twang would cover
   the desk, so then it takes up to the whole window. */
@media (orientation: landscape) {
  .board {
    --tallest: max(100svh - 5.5rem, min(100svh, 240px));
    width: min(100%, var(--tallest) * 440 / 250);
    margin-inline: auto;
  }
}
