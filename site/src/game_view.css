.game {
  display: grid;
  grid-template-columns: minmax(0, 1fr) 20rem;
  gap: 1.5rem 2rem;
  align-items: start;
  max-width: 76rem;
  margin-inline: auto;
  padding: .75rem 1rem 1.5rem;
}
.game > .stack { --gap: .75rem }

header { display: flex; flex-wrap: wrap; align-items: center; justify-content: space-between; gap: .5rem 1rem }
header > div { min-width: 0; overflow-wrap: anywhere }
h1 { margin: 0; color: var(--ivory); font-size: 1.75rem }

.controls { display: grid; grid-template-columns: minmax(0, 1fr) 15rem; gap: 1rem }

@media (width < 44rem) {
  .controls { display: flex; flex-direction: column }
  .game header { gap: 0 }
  .game header .row { gap: 0 }
  .game h1 { font-size: 1.4rem }
  .game .eyebrow { display: none }
  .last-card { min-height: 2lh; overflow-wrap: anywhere }
}

@media (width < 60rem) {
  .game { grid-template-columns: minmax(0, 1fr); padding-inline: .5rem }
}
