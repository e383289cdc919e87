.notice { align-items: center }
.notice p { margin: 0; min-width: 0; overflow-wrap: anywhere }
.notice button { flex: none; background: var(--card) }
