@import "stet/look";

/* The temple's vermilion, with gold for leap months and jade for a household's own days. */
@palette { color: #b3261e; gray: warm }

:root {
  --font-size: 16px;
  --font-heading: "Noto Serif TC", "Songti TC", Georgia, "Liberation Serif", serif;
  --lacquer: #7d1712;
  --gilt: #f3d58b;
  --gold: light-dark(#8a5f06, #d9ae52);
  --gold-wash: light-dark(#fdf4dc, #352a12);
  --jade: light-dark(#17634f, #84d3ba);
  --jade-wash: light-dark(#e2f2ec, #14302a);
  --vermilion-wash: light-dark(#fbe9e5, #3d1a17);
}

h1 { font-size: 2rem }
h2 { font-size: 1.3rem }
main { overflow-wrap: anywhere }
.brand { font-family: var(--font-heading); font-size: 1.25rem }
.account-menu { max-width: 100%; min-width: 0 }
.account-menu > span:not(.avatar) { max-width: 8rem; overflow: hidden; text-overflow: ellipsis; white-space: nowrap }

/* Parts that several screens use */
.editor { --column-width: 22rem; align-items: start }
.pair { --column-width: 8rem; --gap: 1rem; align-items: start }
.trio { --column-width: 5.5rem; --gap: .5rem }
output { font-weight: 600 }
.invitation, .removal { border-color: var(--gold); background: var(--gold-wash) }
.refused { max-width: 36rem; margin: 3rem auto; padding-inline: 1rem }
.written { max-width: 42rem; white-space: pre-line }
td { white-space: normal }
.remark { display: block; color: var(--gold) }
.title-link { color: inherit; font-weight: 600; text-decoration: none }
.title-link:hover { color: var(--primary-text); text-decoration: underline }
.facts { display: flex; flex-wrap: wrap; gap: 1rem 3rem }
.facts dt { color: var(--muted-foreground); font-size: .875rem; font-weight: 400 }
.facts dd { margin: 0; font-weight: 600 }

/* The three kinds of day */
.followed { background: var(--vermilion-wash); color: var(--primary-text) }
.unfollowed { background: var(--muted); color: var(--muted-foreground) }
.own { background: var(--jade-wash); color: var(--jade) }

/* A banner, like the lacquered board over a temple's door */
.plaque {
  display: flex;
  align-items: center;
  justify-content: space-between;
  gap: 1rem;
  padding: clamp(1.5rem, 3vw, 2rem) clamp(1.5rem, 4vw, 2.75rem);
  border-radius: var(--radius);
  background: var(--lacquer);
  box-shadow: inset 0 0 0 8px var(--lacquer), inset 0 0 0 9px var(--gilt);
  print-color-adjust: exact;
}

.plaque h1 { color: var(--gilt); font-size: clamp(1.6rem, 5vw, 2.75rem) }
.plaque :is(p, a) { color: #fff3e4 }

/* Signing in */
.sign-in { width: 100%; max-width: 24rem; margin-inline: auto }
.welcome { max-width: 34rem; margin-inline: auto }
.welcome .sign-in { max-width: none }
.language { text-align: center }
.signed-out { visibility: hidden }
.sign-in-again { width: 26rem; border: 0; background: none; box-shadow: none }
.sign-in-again[open] { display: grid; gap: 1rem }
.sign-in-again > .row { order: -1 }
.sign-in-again::backdrop { background: var(--background) }
fieldset[name=code] { display: contents }
