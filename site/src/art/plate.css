.plate { --narrator: var(--person); display: block; width: 100% }
.frame { fill: none; stroke: var(--ink); stroke-width: 2 }
.pin circle { fill: var(--narrator); stroke: #fffaf0; stroke-width: 2 }
.pin text { fill: #fffaf0; font-size: 18px; font-weight: 700; text-anchor: middle }
.frontispiece { --person: #5d5f8f; border-radius: 0.2rem }
