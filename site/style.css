@import "stet/look";

/* A card table: green felt, warm paper, and gold for whoever leads. */
@palette { color: #1b6b4a; gray: warm }

:root {
  --font-heading: "Iowan Old Style", "Palatino Linotype", Palatino, Georgia, serif;
  --font-size: 15px;
  --radius: 10px;
  --gold: #f5c95c;
}

h1 { font-size: 1.9rem }
h2 { font-size: 1.3rem }
h1, h2, h3 { font-family: var(--font-heading); overflow-wrap: anywhere }
hgroup p { overflow-wrap: anywhere }
.brand { min-width: 0; font-family: var(--font-heading) }
.brand span { max-width: min(22rem, 55vw); overflow: hidden; text-overflow: ellipsis; white-space: nowrap }
.columns { align-items: start }
form > p { margin: 0 }
.account-name { max-width: 9rem; overflow: hidden; text-overflow: ellipsis; white-space: nowrap }

/* On a tablet, the top bar has room for the club's name and the links, and nothing else. */
@media (width < 68rem) { .account-name { display: none } }
@media (48rem <= width < 68rem) { .shell nav svg { display: none } }

/* On a phone, tables and the form for a game need all the width that they can get. */
@media (width < 48rem) {
  main :is(th, td) { padding-inline: .25rem; font-size: .875rem }
  .titles :is(th, td):nth-child(4) { display: none }
  .report { padding: 0; border: 0; background: none; box-shadow: none }
  .report .form-error { scroll-margin-bottom: 5rem }  /* clear of the bar of links */
}

.felt {
  border-radius: calc(var(--radius) * 1.6);
  background: radial-gradient(ellipse at 50% 0%, #237a56, #0f3f2c 85%);
  color: #f6f3ea;
}

.club-card { display: grid; gap: .4rem; padding: 1.5rem; text-decoration: none }
.club-card:hover { filter: brightness(1.1) }

.cards { display: grid; grid-template-columns: repeat(auto-fill, minmax(min(100%, 19rem), 1fr)); gap: 1rem }
.player { display: flex; gap: .6rem; align-items: center }
.player a { font-weight: 650 }
.who { width: max-content; max-width: min(12rem, 30vw); white-space: normal; overflow-wrap: anywhere }
.swipe-hint { margin-block: .5rem 1rem }
.standings td.wrap { min-width: 10.5rem }
.points { font-weight: 650; font-variant-numeric: tabular-nums; white-space: nowrap }

.rank {
  display: inline-grid;
  flex: none;
  place-items: center;
  width: 1.5rem;
  height: 1.5rem;
  border-radius: 50%;
  color: var(--muted-foreground);
  font-size: .8rem;
  font-weight: 700;
}
.medal.rank-1 { background: var(--gold); color: #453200 }
.medal.rank-2 { background: #d5d9de; color: #2c3138 }
.medal.rank-3 { background: #e6b48c; color: #48240a }

.trophy { display: grid; flex: none; place-items: center; width: 2.5rem; height: 2.5rem; border-radius: 50%; background: var(--gold); color: #453200 }
.champions small { white-space: normal }
.champions h3 { font-size: 1.2rem }
.season-picker { flex: 0 1 auto; width: auto; min-width: 0; max-width: 100% }
.season-picker > .name { min-width: 0; overflow: hidden; text-overflow: ellipsis; white-space: nowrap }
.season-choices [role=option] { height: auto; white-space: normal; overflow-wrap: anywhere }
.search { flex: 0 1 16rem }
.members li { gap: .75rem; align-items: center }
:is(.guests, .requests, .fixes) li { gap: .5rem; align-items: center }
:is(.guests, .requests, .fixes) li > div { min-width: 0; overflow-wrap: anywhere }
:is(.guests, .requests, .fixes) li > :not(div) { flex: none }
:is(.guests, .requests, .fixes) small { white-space: normal }
.report { width: 100%; max-width: 36rem; margin-inline: auto }
.order-choice { display: grid; gap: .5rem; overflow-wrap: anywhere }
.order-choice p { margin: 0 }
.two-fields { display: grid; grid-template-columns: 1fr 1fr; gap: 1rem }
.one-field { display: grid; grid-template-columns: 1fr auto; gap: .5rem }
.one-field > button { align-self: end }
.one-field > :nth-child(n + 3) { grid-column: 1 / -1 }

.sign-in { width: 100%; max-width: 24rem; margin-inline: auto }
.signed-out { visibility: hidden }
.sign-in-again { width: 26rem; border: 0; background: none; box-shadow: none }
.sign-in-again[open] { display: grid; gap: 1rem }
.sign-in-again > .row { order: -1 }
.sign-in-again::backdrop { background: var(--background) }
fieldset[name=code] { display: contents }
