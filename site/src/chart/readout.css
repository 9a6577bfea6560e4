.readout { pointer-events: none }
.readout circle { fill: none; stroke: var(--foreground); stroke-width: 1.5 }
.readout rect { fill: var(--foreground); opacity: 0.92 }
.readout text { fill: var(--background) }
.readout .size { font-size: 13px; font-weight: 600 }
