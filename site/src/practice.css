.practice { display: grid; grid-template-columns: minmax(0, 5fr) minmax(0, 4fr); gap: 1.5rem; align-items: center }
.deck { display: grid; grid-template-columns: repeat(3, minmax(0, 1fr)); gap: .6rem }

figure { margin: 0 }
figcaption { min-height: 3em; margin-top: .75rem; color: var(--ivory); font: italic 1.05rem var(--font-heading); text-align: center }

/* The cards go in one row, so that the hotel stays in sight while they're pressed. */
@media (width < 56rem) {
  .practice { grid-template-columns: minmax(0, 1fr); gap: .5rem }
  .deck { grid-template-columns: repeat(9, 8.5rem); padding-block: .5rem; overflow-x: auto }
}
