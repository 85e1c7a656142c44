@import "stet/look";

/* It's always night at the hotel: brass fittings against a deep blue sky. */
@palette { color: #e8b954; gray: cool }

.dark {
  --background: #0e1428;
  --card: #171f3a;
  --popover: #1c2545;
  --muted: #202a4c;
  --muted-foreground: #a9b2d2;
  --secondary: #2a3560;
  --accent: #2a3560;
  --border: #2d385f;
  --brass: #e8b954;
  --ivory: #f7efdc;
  --ink: #1a1b2e;
  --font-heading: "Iowan Old Style", "Palatino Linotype", Palatino, Georgia, serif;
}

.night {
  min-height: 100dvh;
  background: radial-gradient(70rem 32rem at 50% -6rem, #25305e, transparent) var(--background);
}

.top-bar {
  display: flex;
  align-items: center;
  gap: .75rem;
  max-width: 76rem;
  min-height: 3.5rem;
  margin-inline: auto;
  padding-inline: 1rem;
}
.top-bar a { display: flex; align-items: center; gap: .5rem; color: inherit; text-decoration: none }
.top-bar .wordmark { margin-inline-end: auto; color: var(--brass); font: 600 1.1rem var(--font-heading) }
.top-bar .account span { max-width: 12rem; overflow: hidden; text-overflow: ellipsis; white-space: nowrap }

.flow > section { border-color: var(--border) }

/* For a button that has a player's name in it, which can be wider than a phone. */
.named { max-width: 100%; height: auto; white-space: normal; overflow-wrap: anywhere }

.eyebrow {
  color: var(--brass);
  font: 600 .75rem var(--font-sans);
  letter-spacing: .14em;
  text-transform: uppercase;
}

/* A sign with bulbs round its edge. */
.marquee {
  margin: .4rem;
  padding: 1.5rem;
  border: 3px dotted var(--brass);
  border-radius: 1.25rem;
  background: #2a1530;
  box-shadow: 0 0 0 .4rem #2a1530, 0 0 3rem #e8b95430;
  text-align: center;
  overflow-wrap: anywhere;
}
.marquee p { max-width: none }

.seat-0 { --seat: #ff8f7a }
.seat-1 { --seat: #6cc7ff }
.seat-2 { --seat: #d2a4ff }
.seat-3 { --seat: #7ddfa5 }
.seat-4 { --seat: #f2f0e6 }
.seat-5 { --seat: #ff9ccb }

.token {
  display: inline-grid;
  flex: none;
  place-items: center;
  width: var(--token-size, 2.25rem);
  aspect-ratio: 1;
  border-radius: 50%;
  background: var(--seat);
  color: var(--ink);
}
.token svg { width: 66%; height: 66% }

.sign-in { width: 100%; max-width: 24rem; margin-inline: auto }
.signed-out { visibility: hidden }
.sign-in-again { width: 26rem; border: 0; background: none; box-shadow: none }
.sign-in-again[open] { display: grid; gap: 1rem }
.sign-in-again > .row { order: -1 }
.sign-in-again::backdrop { background: var(--background) }
fieldset[name=code] { display: contents }
