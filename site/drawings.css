/* These are shared by every drawing, so that a color means the same thing everywhere. */

#chart { display: block; width: 100%; user-select: none; touch-action: pan-y; cursor: crosshair }

svg text {
  fill: var(--muted-foreground);
  font-size: 11.5px;
  font-variant-numeric: tabular-nums;
}

.logo { width: 28px; height: 24px; fill: none; stroke: var(--steady); stroke-width: 2; stroke-linejoin: round }

.grid { stroke: var(--border) }
.sawtooth { fill: none; stroke: var(--sawtooth); stroke-linejoin: round }
.traffic { fill: var(--traffic); opacity: 0.4 }
.restart { stroke: var(--muted-foreground); stroke-dasharray: 2 4 }

.dots { stroke: var(--mark); stroke-width: 6; stroke-linecap: round }
.dots.crowded { stroke-width: 2.5 }
.role-steady { --mark: var(--steady) }
.role-warm_up { --mark: var(--warm-up) }
.role-stray, .role-partial { --mark: var(--sawtooth) }

.floor { fill: none; stroke: var(--floor); stroke-width: 1.5; stroke-linejoin: round }
.whole-runs { opacity: 0.4 }
.between-cursors .floor { stroke-width: 2 }
.jump { stroke: var(--jump); stroke-width: 4; stroke-linecap: round }
.jump-label { fill: var(--jump); font-weight: 600 }

.as-other { --mark: var(--sawtooth) }
.as-baseline { --mark: var(--floor) }
.as-highlighted { --mark: var(--highlight) }

.limit { stroke: var(--limit); stroke-width: 1.5 }
.limit-label, .crossing-label { fill: var(--limit); font-weight: 600 }
.forecast { fill: none; stroke: var(--limit); stroke-width: 2; stroke-dasharray: 6 4 }
.margin { fill: var(--limit); opacity: 0.15 }
.crossing { fill: var(--limit) }
