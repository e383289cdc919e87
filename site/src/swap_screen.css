.notice { align-items: center }
.notice p { margin: 0; min-width: 0; overflow-wrap: anywhere }
.notice button { flex: none; background: var(--card) }
.errand { --bag-width: 3.75rem }
.errand > :last-child { gap: .375rem }
