.scores { margin: 0; padding: .4rem }
.scores li { display: flex; align-items: center; gap: .2rem; margin: 0; padding: .45rem; border-radius: var(--radius) }
.scores li.current { background: var(--muted); box-shadow: inset 0 0 0 1px var(--seat) }
.who { flex: 1; display: grid; min-width: 0; margin-inline: .4rem; line-height: 1.25; overflow-wrap: anywhere }
.who :global(svg) { margin-inline-start: .3rem; color: var(--brass) }

.key {
  flex: none;
  width: 1.8rem;
  padding-block: .5rem .3rem;
  border-radius: .9rem .9rem .2rem .2rem;
  background: var(--background);
  color: var(--muted-foreground);
  font-size: .85rem;
  font-weight: 700;
  text-align: center;
}
.key.own { background: var(--brass); color: var(--ink) }
.key.used { background: var(--seat); color: var(--ink) }

.logbook { --token-size: 1.4rem; display: grid; gap: .6rem; padding: 1rem; font-size: .9rem }
.logbook ol { display: grid; gap: .6rem; max-height: 20rem; margin: 0; padding: 0; overflow-y: auto }
.logbook li { display: flex; align-items: start; gap: .6rem; margin: 0; overflow-wrap: anywhere }
.logbook li + li { color: var(--muted-foreground) }
.logbook p { margin: 0 }
.checkout { color: var(--brass); font-weight: 600 }
