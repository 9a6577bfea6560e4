figure { display: grid; gap: 0.5rem; margin: 0 }
figcaption { min-height: 1.6rem }
h3 { color: var(--foreground) }
svg { width: 100%; height: 13rem; overflow: visible; border-bottom: 1px solid var(--border) }
path { vector-effect: non-scaling-stroke }
.figures { color: var(--muted-foreground); font-size: 0.82rem }
.misses { stroke: var(--steady); opacity: 0.5 }
