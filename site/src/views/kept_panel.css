.kept { gap: 0.6rem }
.net { --kind: var(--primary-text) }
.gross { --kind: light-dark(#b0895a, #cfae84) }

dl { display: flex; flex-wrap: wrap; justify-content: space-between; gap: 0.5rem; margin: 0 }
dt { color: var(--foreground); font-size: 0.8rem }
dd { display: grid; margin: 0 }
dd b { font: 700 1.6rem/1.15 var(--font-heading) }
dd small { color: var(--muted-foreground); font-size: 0.72rem }

.curves { flex: 1; min-height: 7.5rem; margin-top: 0.6rem }
polyline { stroke: var(--kind) }

.point { position: absolute; inset-block: 0; left: calc(100% * var(--index) / var(--count)); width: calc(100% / var(--count)) }
.point:hover { background: color-mix(in srgb, var(--level) 10%, transparent) }
.point i { position: absolute; left: 50%; width: 6px; height: 6px; translate: -50% 50%; border-radius: 50%; background: var(--kind) }

.span {
  display: flex;
  justify-content: space-between;
  margin: -0.3rem 0 0 var(--axis-width);
  color: var(--muted-foreground);
  font-size: 0.7rem;
}
/* A label is as wide as its month, if it fits there, which centers it under the dots. */
.span span { min-width: calc(100% / var(--count)); text-align: center }
.empty { flex: 1; align-content: center }
