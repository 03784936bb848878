/* The board and its Twang button, and where they go in a window of each shape. app.stet gives the
   board the size of the scene, from views/drawing.stet. */

.board {
  grid-area: board;
  position: relative;
  container-type: inline-size;
  align-self: start;
  overflow: hidden;
  border-radius: 14px;
  color: var(--chalk);
  background:
    radial-gradient(40% 30% at 72% 28%, #ffffff10, transparent),
    radial-gradient(30% 24% at 88% 74%, #ffffff0b, transparent),
    radial-gradient(120% 120% at 55% 35%, #2f5546, #1b352c);
}

/* In a low window the board shrinks to fit under the heading. Below 240 pixels Twang would cover
   the desk, so then it takes up to the whole window. */
@media (orientation: landscape) {
  .board {
    --tallest: max(100svh - 5.5rem, min(100svh, 240px));
    width: min(100%, var(--tallest) * var(--scene-width) / var(--scene-height));
    margin-inline: auto;
  }
}

/* A narrow window's board has square corners. If there's room below it, it also runs from edge to
   edge and stays in view, to be twanged while the controls are changed. */
@media (max-width: 520px) {
  .board { border-radius: 0 }

  @media (orientation: portrait) {
    .board { position: sticky; top: 0; z-index: 1; margin-inline: -10px }
    :global(html) { scroll-padding-top: 60vw }
  }
}

.twang {
  position: absolute;
  right: 16px;
  bottom: 16px;
  height: auto;
  padding: 0.5em 1.3em;
  border: 0;
  border-radius: 99px;
  background: var(--slap);
  color: #2b2105;
  font-size: clamp(0.9rem, 2.5cqw, 1.25rem);
  font-weight: 700;
  box-shadow: 0 3px 0 #b08a17;
}

.twang:active { translate: 0 2px; box-shadow: 0 1px 0 #b08a17 }

/* On a small board, Twang goes under the desk, clear of the hints and of a long strip's dip. */
@media (max-width: 520px), (orientation: landscape) and (max-height: 500px) {
  .twang { right: auto; left: 10px; bottom: 9px; min-height: 0; padding-block: 0.45em }
}
