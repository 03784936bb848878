dl {
  position: absolute;
  top: 3cqw;
  right: 3cqw;
  display: flex;
  gap: 2cqw;
  margin: 0;
  font: max(11px, 2cqw) / 1.2 var(--font-chalk);
  text-align: right;
  pointer-events: none;
}

dt, dd { margin: 0; color: inherit; font: inherit; opacity: 0.85; white-space: nowrap }
.figure { font-size: 5.2cqw; font-variant-numeric: tabular-nums; opacity: 1 }
.slaps { min-width: 14cqw; color: var(--slap) }

/* The small print can't shrink with a phone's board, so it closes up to stay above the strip. */
@container (max-width: 520px) { dl { top: 1cqw; line-height: 1.15 } }
