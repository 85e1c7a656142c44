.scores { margin: 0; padding: .4rem }
.scores li { position: relative; display: flex; align-items: center; gap: .2rem; margin: 0; padding: .45rem; border-radius: var(--radius) }
.scores li.current { background: var(--muted); box-shadow: inset 0 0 0 1px var(--seat) }
.who { flex: 1; display: grid; min-width: 0; margin-inline: .4rem; line-height: 1.25; overflow-wrap: anywhere }
.near-misses { display: inline-block }
.who :global(svg) { margin-inline-start: .3rem; color: var(--brass) }

/* The button's ::after covers its row, so that a press anywhere on a player chooses them. */
.notebook { position: static; flex: none; display: grid; width: auto; min-height: 0; padding: .35rem; color: var(--muted-foreground) }
.notebook::after { content: ""; position: absolute; inset: 0; z-index: 1; border-radius: var(--radius) }
.notebook:hover::after { background: #fff1 }
.notebook[aria-pressed=true] { border-radius: .4rem; background: var(--seat); color: var(--ink) }
.notebook[aria-pressed=true]::after { box-shadow: inset 0 0 0 3px var(--seat) }

.key {
  flex: none;
  width: 1.8rem;
  padding-block: .5rem .3rem;
  border-radius: .9rem .9rem .2rem .2rem;
  background: var(--background);
  color: var(--muted-foreground);
  font-size: .85rem;
  font-weight: 700;
  text-align: center;
}
.key.own { background: var(--brass); color: var(--ink) }
.key.used { position: relative; background: var(--secondary); color: white }
.key s { text-decoration-thickness: 1px }
.corner { position: absolute; top: -.3rem; right: -.15rem }

.logbook { --token-size: 1.4rem; display: grid; gap: .6rem; padding: 1rem; font-size: .9rem }
.logbook ol { display: grid; gap: .6rem; max-height: 20rem; margin: 0; padding: 0; overflow-y: auto }
.logbook li { display: flex; align-items: start; gap: .6rem; margin: 0; overflow-wrap: anywhere }
.logbook li + li { color: var(--muted-foreground) }
.logbook p { margin: 0 }
.checkout { color: var(--brass); font-weight: 600 }
.near-miss { color: var(--muted-foreground); font-style: italic }
