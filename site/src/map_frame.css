/* 300px has room for two rows, and the window keeps some of the page to scroll by. */
.too-wide { height: min(var(--drawing-height), max(300px, 60svh)) }
.line-map { display: block; max-width: 100%; height: auto; margin-inline: auto }
.too-wide .line-map { max-width: none }
/* This lets the picture overflow its frame before it's enlarged, as `least_base` needs. */
.too-wide :global(.zoomable-frame) { position: relative }
.too-wide :global(.zoomable-fit) { position: absolute; top: 50%; left: 50%; translate: -50% -50%; width: max-content; height: max-content; max-width: none; max-height: none }
