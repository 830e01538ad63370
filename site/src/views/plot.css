.plot { position: relative; margin-left: var(--axis-width) }

.tick { position: absolute; inset-inline: 0; border-top: 1px solid var(--border) }
.tick span {
  position: absolute;
  right: calc(100% + 0.45rem);
  translate: 0 -55%;
  color: var(--muted-foreground);
  font-size: 0.7rem;
  white-space: nowrap;
}

.plot > :global(svg) { position: absolute; inset: 0; width: 100%; height: 100%; overflow: visible }
.plot :global(polyline) { fill: none; stroke-width: 2; stroke-linejoin: round; vector-effect: non-scaling-stroke }
