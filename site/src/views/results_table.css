.run-note { white-space: normal; overflow-wrap: anywhere }
.outcome { white-space: normal }
.status { margin-inline-end: 0.3rem }
