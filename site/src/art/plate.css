.plate { display: block; width: 100% }
.frame { fill: none; stroke: var(--ink); stroke-width: 2 }
