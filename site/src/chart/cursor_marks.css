.selection { fill: var(--steady); opacity: 0.07 }

.cursor { cursor: ew-resize; outline: none }
.cursor line { stroke: var(--primary); stroke-width: 1.5 }
.cursor text { fill: var(--primary-foreground); font-weight: 600 }
.grip { fill: transparent }
.flag { fill: var(--primary) }

.cursor:hover line, .cursor:focus-visible line { stroke-width: 3 }
.cursor:focus-visible .flag { stroke: var(--foreground); stroke-width: 2.5 }
