.trend { gap: 0.5rem; padding-bottom: 0.75rem }
.readout { color: var(--muted-foreground); font-size: 0.85rem }
.readout b { margin-right: 0.25rem; color: var(--foreground) }

.legend { display: grid; grid-template-columns: repeat(auto-fit, minmax(6.6rem, 1fr)); gap: 0.1rem; margin-inline: -0.4rem }
.legend button { display: grid; justify-content: start; gap: 0; padding: 0.2rem 0 0.2rem 0.4rem; border-radius: 0.4rem; font-size: 0.8rem; text-align: start }
.legend b { overflow-wrap: anywhere }
.legend small { color: var(--muted-foreground); font-size: 0.72rem }
.legend button:hover, .legend [aria-pressed="true"] { background: color-mix(in srgb, var(--kind) 14%, transparent) }

.charts {
  position: relative;
  display: grid;
  flex: 1;
  grid-template-rows: minmax(5.5rem, 4fr) minmax(7.5rem, 5fr);
  gap: 1.9rem;
  margin-block: 1.5rem 1rem;
}

/* A line or a bar can reach the top of its chart, so the caption stands above that. */
.caption { position: absolute; bottom: calc(100% + 0.25rem); left: 0.3rem; z-index: 1; font-size: 0.72rem; font-weight: 600; pointer-events: none }

polyline { stroke: var(--level) }
polygon { fill: var(--level); opacity: 0.12 }

.bars { display: flex }
.column { position: relative; flex: 1 }
.column i { position: absolute; inset-inline: 13%; background: var(--kind); transition: all var(--glide) }
.faint { opacity: 0.25 }

.months { position: absolute; inset: -2px 0 0 var(--axis-width); display: flex }
.months button { position: relative; flex: 1; min-width: 0; border-radius: 0 }
.months .outside { background: color-mix(in srgb, var(--card) 60%, transparent) }
.months button:hover { background: color-mix(in srgb, var(--level) 12%, transparent) }
.months span {
  position: absolute;
  top: 100%;
  left: 0;
  padding: 0.25rem 0 0 0.2rem;
  border-left: 1px solid var(--border);
  color: var(--muted-foreground);
  font-size: clamp(0.58rem, 1.5vw, 0.7rem);
  white-space: nowrap;
  pointer-events: none;
}

/* A label runs on to the right of its month, so the last few have no room for one. */
.months button:nth-last-child(-n + 2) span { display: none }

@media (width < 40rem) {
  .months button:nth-last-child(-n + 4) span { display: none }
}

/* The thumbs' inner edges point at the months, so the slider overhangs the chart by a thumb. */
.slider { width: auto; margin-inline: calc(var(--axis-width) - 16px) -14px }
