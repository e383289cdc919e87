.offers { align-items: start }
.offer { display: grid; gap: .75rem; margin: 0; padding: .625rem; overflow-wrap: anywhere }
.offer > .water { display: flex; align-items: center; gap: .875rem; padding: .75rem; border-bottom: .4rem solid var(--sand) }
.offer > .water > div { display: grid; justify-items: start; gap: .125rem; min-width: 0 }
.offer a { color: inherit; font-size: 1.125rem }
.offer a:not(:hover) { text-decoration: none }
.offer q { padding-inline: .25rem; font-style: italic; white-space: pre-line }
.offer > small { padding-inline: .25rem }
.last-tank { border-color: #fb8b24 }
.sought { outline: 3px solid var(--ring); scroll-margin-top: 5rem }

.askers { display: grid; gap: .5rem; margin: 0; padding: 0 .25rem; list-style: none }
.askers li { display: flex; flex-wrap: wrap; align-items: center; gap: .25rem .5rem; margin: 0 }
.steps { gap: .375rem }
.askers .steps { margin-inline-start: auto }
.asker { display: grid; justify-items: start; flex: 1 1 6rem; min-width: 0 }

.bag { width: var(--bag-width, 5rem); height: auto; flex: none }
.film { fill: light-dark(#ffffffb0, #ffffff20); stroke: var(--primary-text); stroke-width: 1.5; stroke-linejoin: round }
.fill { fill: light-dark(#8fd8f0, #1b6885) }
