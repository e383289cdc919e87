.arrow { fill: none; stroke: #fb8b24; stroke-width: 2; stroke-linecap: round; stroke-linejoin: round }
.glass { fill: var(--depths); stroke: var(--primary-text); stroke-width: 1.5 }
.sand { fill: var(--sand) }
.star { fill: #fdc92e; stroke: #a86f00; stroke-linejoin: round }
.tag { fill: var(--background); stroke: var(--input) }
.day { fill: var(--foreground); font-size: 9.5px; text-anchor: middle }
.owner { fill: var(--foreground); font-size: 12px; font-weight: 600; text-anchor: middle }
.caption { fill: var(--muted-foreground); font-size: 10.5px; text-anchor: middle }
.dry .glass { fill: var(--muted); stroke: var(--input); stroke-dasharray: 4 3 }
.dry .resident, .dry .sand { opacity: .25 }
