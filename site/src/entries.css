.entries > li { flex-wrap: nowrap; gap: 1rem }
.leaf { display: grid; flex: none; place-content: center; width: 3.25rem; height: 3.25rem; border-radius: var(--radius); font-size: .75rem; line-height: 1.15; text-align: center }
.leaf b { font-size: 1.375rem }
small { display: block; overflow: visible; max-height: none; white-space: normal }
.occasion { color: var(--jade) }
.away { flex: none; color: var(--muted-foreground); font-size: .875rem }
.soon { color: var(--primary-text); font-weight: 600 }
