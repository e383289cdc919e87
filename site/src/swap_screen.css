.notice { align-items: center; background: var(--tint-2); color: var(--ink-2) }
.notice p { margin: 0; min-width: 0; overflow-wrap: anywhere }
.notice button { flex: none; background: var(--card) }
.errand { --bag-width: 3.75rem }
.errand > :last-child { gap: .375rem }
