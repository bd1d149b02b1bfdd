.grid { display: grid; grid-template-columns: repeat(7, minmax(0, 1fr)); gap: 1px; overflow: hidden; border: 1px solid var(--border); border-radius: var(--radius) }
.weekday { padding: .5rem 0; color: var(--muted-foreground); font-size: .875rem; text-align: center }
.weekday, .square { box-shadow: 0 0 0 1px var(--border) }

.square { display: flex; flex-wrap: wrap; align-content: start; align-items: baseline; justify-content: space-between; gap: .25rem; min-height: 5.75rem; padding: .375rem; background: var(--card) }
.square.unknown { background: repeating-linear-gradient(135deg, var(--muted) 0 4px, var(--card) 4px 8px) }
.square time { width: 1.875rem; border-radius: 50%; font-size: 1.125rem; font-weight: 600; line-height: 1.875rem; text-align: center }
.square[aria-current] time { background: var(--primary); color: var(--primary-foreground) }
.square small { color: var(--muted-foreground); font-size: .8125rem }
.square .new-moon { color: var(--gold); font-weight: 700 }
.square a { width: 100%; padding: .1875rem .375rem; border-radius: 4px; font-size: .8125rem; line-height: 1.2; text-decoration: none }
.square a:hover { text-decoration: underline }

/* A phone has room only for a mark on each day. The list below the grid has the names. */
@media (width < 44rem) {
  .square { flex-flow: column; align-items: center; justify-content: start; gap: .125rem; min-height: 4.25rem; padding: .25rem .125rem; text-align: center }
  .square small { font-size: .6875rem; line-height: 1.1 }
  .square a { width: 70%; height: .375rem; padding: 0; overflow: hidden; background: currentColor; font-size: 0 }
}
