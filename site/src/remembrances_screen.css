.tablets { display: grid; grid-template-columns: repeat(auto-fill, minmax(min(12.5rem, 45%), 1fr)); gap: 1.5rem 1rem; padding: 0; list-style: none }
.tablets li { display: grid; grid-template-rows: 1fr auto; margin: 0; text-align: center }

.tablets a {
  display: flex;
  flex-direction: column;
  align-items: center;
  gap: .375rem;
  margin-inline: .5rem;
  padding: 2rem 1rem 1.5rem;
  border-radius: 5rem 5rem 0 0;
  background: var(--lacquer);
  box-shadow: inset 0 0 0 6px var(--lacquer), inset 0 0 0 7px var(--gilt);
  color: var(--gilt);
  text-decoration: none;
}

.tablets a:hover { filter: brightness(1.15) }
.tablets b { margin-block: auto; padding-block: .75rem; font: 600 1.25rem/1.25 var(--font-heading) }
.tablets a small { color: inherit }
.tablets p { display: grid; margin: 0; padding: .5rem; border: 1px solid var(--border); border-radius: var(--radius); background: var(--card); font-weight: 600 }
.tablets p small { color: var(--muted-foreground); font-weight: 400 }

@media (width < 32rem) {
  .tablets a { margin-inline: .125rem; padding-inline: .75rem; font-size: .875rem }
  .tablets b { font-size: 1.0625rem }
  .tablets a small { font-size: .8125rem }
}
