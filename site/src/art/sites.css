.building { fill: none; stroke: var(--ink); stroke-width: 1.4; stroke-linejoin: round }
.building:not(.noticed) { stroke-dasharray: 3 4; opacity: 0.3 }
.noticed .walls { fill: #fbf3df }
.noticed .roof { fill: var(--person) }
.details { fill: #f0c55e }
