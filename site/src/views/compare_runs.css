.summary { --gap: 0.5rem; overflow-wrap: anywhere }
h3 { color: var(--foreground); font-size: 1.3rem; line-height: 1.25 }
ul { max-height: 14rem; margin: 0; padding: 0; overflow-y: auto; list-style: none }
.doubt { padding: 0.5rem 0.75rem; border-radius: var(--radius); background: var(--warning-soft); font-size: 0.82rem }
select { width: 12rem; text-overflow: ellipsis }
.swatch { width: 1.1rem; height: 0.25rem; border-radius: 2px; background: var(--mark) }
