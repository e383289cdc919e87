@import "stet/look";

/* The build works out the page's colors from this one. `stet doc PAGE-PARTS.look` has the other settings, and the classes. */
@palette { color: #0b7a99 }

.flow > section { border-top-color: var(--border); border-top-width: 1px }
.flow > .alert { max-width: none; margin-block: 1rem }
.flow > .alert, .entry, .banner hgroup { overflow-wrap: anywhere }
.filters input[type=search] { width: 18rem; flex: 0 1 auto }
.columns > form { align-self: start }
.story p, .tile p, .prospects p { margin: 0 }

/* These lists are nearly all links, which would be a thicket of underlines. */
:is(.tile, .fish-list, .lane) a { color: inherit; font-weight: 600 }
:is(.tile, .fish-list, .lane) a:not(:hover) { text-decoration: none }

/* These are for visitors, and for a session that has ended. */
.welcome { max-width: 58rem }
.welcome h1 { font-size: 2.5rem }
.signed-out { visibility: hidden }
.sign-in-again { width: 26rem; border: 0; background: none; box-shadow: none }
.sign-in-again[open] { display: grid; gap: 1rem }
.sign-in-again > .row { order: -1 }
.sign-in-again::backdrop { background: var(--background) }

/* Water is the backdrop for every fish. */
:root {
  --radius: 10px;
  --shallows: light-dark(#e3f7fb, #14465a);
  --depths: light-dark(#b4e3f2, #0d3044);
  --sand: light-dark(#f0dfb8, #5b5240);
}

.water { background: linear-gradient(var(--shallows), var(--depths)); border-radius: var(--radius) }
.water.preview { display: grid; place-items: center; padding: .5rem; --fish-width: 7rem }
.fish { width: var(--fish-width, 4rem); height: auto; flex: none; overflow: visible }
.field-pairs { display: grid; grid-template-columns: 1fr 1fr; gap: .75rem }

/* A tile is a fish with a few words beside it. */
.tiles { display: grid; grid-template-columns: repeat(auto-fill, minmax(min(100%, 19rem), 1fr)); gap: .75rem; padding: 0; list-style: none }
.tile { position: relative; display: flex; align-items: center; gap: .875rem; margin: 0; padding: .625rem }
.tile > .water { display: grid; place-items: center; align-self: stretch; padding: .75rem .5rem; --fish-width: 4.75rem }
.tile > :last-child { flex: 1; display: grid; justify-items: start; gap: .125rem; min-width: 0; overflow-wrap: anywhere }

/* These show broods and their fry. */
.shelves { gap: 1.75rem }
.shelves > section { gap: .625rem }
.fry { display: grid; width: 5rem; --fish-width: 3rem }
.fry > :nth-child(2) { justify-self: end; margin-block: -.625rem }
.faded { filter: grayscale(1); opacity: .55 }
.growth { display: grid; gap: .25rem; width: 100%; margin-top: .375rem }
.growth progress { width: 100% }
.brood .badge, .brood button { margin-top: .25rem }

/* The form for a spawning has what it could earn beside it. */
.spawning { display: grid; grid-template-columns: repeat(auto-fit, minmax(min(100%, 20rem), 1fr)); gap: 1.25rem 2rem; max-width: 56rem }
.spawning [role=combobox], .spawning :has(> [role=combobox]) { width: 100% }
.spawning > footer { grid-column: 1 / -1; justify-content: start }
.prospects { display: grid; place-content: center; justify-items: center; gap: .375rem; padding: 1.5rem; text-align: center; --fish-width: 10rem }
.prospects strong { font-size: 1.5rem }

.count { flex-wrap: nowrap; align-items: start; max-width: 16rem; margin-top: .25rem }
.count button { margin: 0; flex: none }
.count > div { min-width: 0 }
.portrait { display: grid; place-items: center; padding: 1.25rem; align-self: start }
.portrait .fry { width: calc(var(--fish-width) * 1.7); --fish-width: clamp(5rem, 12vw, 9rem) }
.row:empty { display: none }

/* A story is a list of events, strung along a line. */
.story { padding: 0; list-style: none }
.story li { position: relative; display: grid; gap: .125rem; margin: 0 0 0 .375rem; padding: 0 0 1rem 1.25rem; border-left: 2px solid var(--border); overflow-wrap: anywhere }
.story li:last-child { border-color: transparent; padding-bottom: 0 }
.story li::before { content: ""; position: absolute; top: .25rem; left: -7px; width: 12px; height: 12px; border-radius: 50%; background: var(--primary) }
.story q { font-style: italic; white-space: pre-line }
.crossed-out { text-decoration: line-through; color: var(--muted-foreground) }

/* A tally in the nav counts the things that are waiting for this member. */
.shell nav a { position: relative }
.tally { min-width: 1.125rem; padding-inline: .3rem; border-radius: 1rem; background: #d1401f; color: white; font-size: .7rem; font-weight: 700; line-height: 1.125rem; text-align: center }

.with-sidebar { display: grid; grid-template-columns: minmax(0, 1fr) 19rem; gap: 1.5rem; align-items: start }
.fish-list { display: grid; gap: .75rem; padding: 0; list-style: none; --fish-width: 2.75rem }
.fish-list li { display: flex; align-items: center; gap: .75rem; margin: 0 }
.fish-list li > div { display: grid; flex: 1; min-width: 0; overflow-wrap: anywhere }

.figures { display: grid; grid-template-columns: repeat(auto-fit, minmax(8.5rem, 1fr)); gap: .5rem }
.flow > .figures { margin-block: 1rem }
.figures > div { padding: .75rem .875rem; border-radius: var(--radius); background: var(--tint-1); color: var(--ink-1) }
.figures > :nth-child(2) { background: var(--tint-2); color: var(--ink-2) }
.figures > :nth-child(3) { background: var(--tint-4); color: var(--ink-4) }
.figures > :nth-child(4) { background: var(--tint-5); color: var(--ink-5) }
.figures dt { color: inherit; font-size: .8125rem }
.figures dd { margin: 0; font-size: 1.625rem; font-weight: 700; line-height: 1.2 }

/* An aquarium has sand, weeds, and fish that drift about. */
.aquarium { position: relative; display: grid; align-items: center; min-height: 4.75rem; padding: .625rem 3rem .625rem .875rem; border-bottom: .4rem solid var(--sand); overflow: hidden }
.weeds { position: absolute; right: 0; bottom: 0; height: min(90%, var(--weed-height, 4rem)); width: auto }
.shoal { position: relative; display: flex; flex-wrap: wrap; gap: .25rem .5rem; padding: 0; list-style: none }
.shoal li { margin: 0; translate: 0 -8% }
.shoal li:nth-child(even) { translate: 0 12% }
.shoal .fish { display: block }

.show-tank { min-height: 11rem; padding: 1.25rem; border-bottom-width: .875rem; --fish-width: clamp(4.5rem, 9vw, 7rem); --weed-height: 9rem }
.show-tank .shoal { justify-content: center; gap: .75rem 1rem }

@media (prefers-reduced-motion: no-preference) {
  .shoal .fish { animation: drift 3.2s ease-in-out infinite alternate }
  .shoal li:nth-child(2n) .fish { animation-duration: 4.1s; animation-delay: -2s }
  .shoal li:nth-child(3n) .fish { animation-duration: 2.7s; animation-delay: -1s }
}

@keyframes drift {
  from { transform: translate(-4%, 4%) rotate(2deg) }
  to { transform: translate(4%, -4%) rotate(-3deg) }
}

@media (max-width: 60rem) {
  .with-sidebar { grid-template-columns: minmax(0, 1fr) }
}

.banner { padding: 1.25rem 1.5rem; align-items: center; gap: .75rem 1.25rem; border-bottom: .5rem solid var(--sand); --fish-width: 8.5rem }
.banner p { color: inherit }

/* This link makes its whole tile clickable. */
.covers::after { content: ""; position: absolute; inset: 0 }
.tile:has(.covers):hover { border-color: var(--ring) }
.badges { display: flex; flex-wrap: wrap; gap: .25rem }

@media (max-width: 68rem) {
  .my-name { display: none }
}

/* The bar is too narrow here for six links and their icons. */
@media (48rem < width <= 60rem) {
  .shell nav svg { display: none }
}

@media (max-width: 22rem) {
  .shell nav a { font-size: .625rem }
}

/* The nav is along the bottom here, with each word under its icon. */
@media (max-width: 48rem) {
  .tally { position: absolute; top: .125rem; left: calc(50% + .375rem) }
}

.practice { margin-bottom: 1.5rem; padding: .5rem .875rem; border-radius: var(--radius); background: var(--tint-4); color: var(--ink-4) }
.practice button, .banner button { background: var(--card) }
.practice + * { margin-top: 0 }
