.pinned { --gap: .5rem; max-width: 45rem; break-inside: avoid }
.pinned:not(.ended) { border-color: color-mix(in srgb, var(--gold) 35%, transparent); background: var(--gold-wash) }
.ended { color: var(--muted-foreground) }
.pinned > * { margin: 0 }
