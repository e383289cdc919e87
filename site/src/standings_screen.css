.lanes { display: grid; gap: .625rem; padding: 0; list-style: none }
.lane { display: grid; grid-template-columns: 2.25rem 14rem minmax(0, 1fr); align-items: center; gap: .625rem 1rem; margin: 0; padding: .5rem .5rem .5rem 1rem }

.place { display: grid; place-items: center; height: 2.25rem; border-radius: 50%; background: var(--secondary); font-size: 1rem; font-weight: 700 }
.gold { background: linear-gradient(140deg, #ffe488, #f4b216); color: #523600 }
.silver { background: linear-gradient(140deg, #eef2f6, #b3c0cc); color: #2c3a46 }
.bronze { background: linear-gradient(140deg, #f8cda4, #d98d4e); color: #4a2305 }

.score { display: grid; grid-template-columns: minmax(0, 1fr) auto; align-items: baseline; gap: .25rem .5rem }
.name { font-size: 1rem; font-weight: 600; overflow-wrap: anywhere }
.total { font-size: 1.375rem; line-height: 1.1; font-variant-numeric: tabular-nums }

.bred { --kind: #16a5c4 }
.shared { --kind: #fb8b24 }
.bar { grid-column: 1 / -1; display: flex; height: .5rem; border-radius: 1rem; background: var(--secondary); overflow: hidden }
.bar > span { background: var(--kind) }
.split-points { grid-column: 1 / -1; display: flex; gap: .75rem; color: var(--muted-foreground) }
.split-points > span::before { content: ""; display: inline-block; width: .5rem; height: .5rem; margin-right: .3rem; border-radius: 50%; background: var(--kind) }

@media (max-width: 40rem) {
  .lane { grid-template-columns: 2.25rem minmax(0, 1fr); padding: .75rem; --fish-width: 3.25rem }
  .lane > :global(.aquarium) { grid-column: 1 / -1 }
}

.at-risk { background: var(--warning-soft); border-color: transparent }
.empty { position: relative; color: var(--foreground) }
.unscored { gap: .25rem 1rem }
