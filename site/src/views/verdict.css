.verdict { position: relative; --gap: 0.9rem; align-content: start }
.copy { position: absolute; top: 0.6rem; right: 0.6rem }
h2 { font-size: 1.3rem; line-height: 1.25 }
.leak h2 { color: var(--limit) }

.facts { display: grid; grid-template-columns: repeat(auto-fit, minmax(13rem, 1fr)); gap: 0.8rem 1.5rem }
.facts > div { display: block; padding-top: 0.7rem; border-top: 1px solid var(--border) }
dt, .note, .since { color: var(--muted-foreground); font-size: 0.82rem }
dd { margin: 0 }
.value { font-size: 1.25rem; font-weight: 600; font-variant-numeric: tabular-nums }

.what-if { gap: 0.1rem; font-size: 0.82rem; font-weight: 400 }
.caution { padding: 0.5rem 0.75rem; border-radius: var(--radius); background: var(--warning-soft); font-size: 0.82rem }

.growth {
  display: grid;
  grid-template-columns: auto 1fr auto;
  align-items: center;
  gap: 0.25rem 0.75rem;
  padding-top: 0.8rem;
  border-top: 1px solid var(--border);
  font-size: 0.82rem;
}
.growth .number { text-align: end }
.bar { height: 0.55rem; border-radius: 2px }
.bar-warm-up { background: var(--warm-up) }
.bar-jumps { background: var(--jump) }
.bar-earlier { background: var(--steady); opacity: 0.4 }
.bar-trend { background: var(--steady) }

.each-run { display: flex; flex-wrap: wrap; gap: 0.35rem; max-height: 7rem; overflow-y: auto }
.unsure { display: inline-flex; color: var(--warning) }
