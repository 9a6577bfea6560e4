svg { display: block; width: 100%; user-select: none; touch-action: pan-y; cursor: crosshair }

.course { fill: none; stroke: var(--mark); stroke-width: 2; stroke-linejoin: round }
.as-other .course { stroke-width: 1 }
.as-other .dots:not(.crowded) { stroke-width: 4 }

/* The baseline's dots are the larger, so they still show under a run that repeats it. */
.as-baseline .dots:not(.crowded) { stroke-width: 9 }
