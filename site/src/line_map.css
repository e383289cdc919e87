/* 300px has room for two rows, and the window keeps some of the page to scroll by. */
.too-wide { height: min(var(--drawing-height), max(300px, 60svh)) }
.line-map { display: block; max-width: 100%; height: auto; margin-inline: auto }
.too-wide .line-map { max-width: none }
/* This lets the picture overflow its frame before it's enlarged, as `least_base` needs. */
.too-wide :global(.zoomable-frame) { position: relative }
.too-wide :global(.zoomable-fit) { position: absolute; top: 50%; left: 50%; translate: -50% -50%; width: max-content; height: max-content; max-width: none; max-height: none }
.arrow { fill: none; stroke: #fb8b24; stroke-width: 2; stroke-linecap: round; stroke-linejoin: round }
.glass { fill: var(--depths); stroke: var(--primary-text); stroke-width: 1.5 }
.sand { fill: var(--sand) }
.star { fill: #fdc92e; stroke: #a86f00; stroke-linejoin: round }
.tag { fill: var(--background); stroke: var(--input) }
.day { fill: var(--foreground); font-size: 9.5px; text-anchor: middle }
.owner { fill: var(--foreground); font-size: 12px; font-weight: 600; text-anchor: middle }
.caption { fill: var(--muted-foreground); font-size: 10.5px; text-anchor: middle }
.dry .glass { fill: var(--muted); stroke: var(--input); stroke-dasharray: 4 3 }
.dry .resident, .dry .sand { opacity: .25 }
