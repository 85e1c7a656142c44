.hand { display: grid; grid-template-columns: repeat(3, minmax(0, 1fr)); gap: .6rem }

.playing-card {
  position: relative;
  display: grid;
  align-content: start;
  justify-content: stretch;
  gap: .1rem;
  min-height: 8.75rem;
  padding: .8rem .65rem;
  border-radius: .7rem;
  background: var(--ivory);
  box-shadow: inset 0 0 0 4px var(--ivory), inset 0 0 0 5px #b8924099;
  color: var(--ink);
  text-align: center;
  white-space: normal;
  transition: translate .15s, background .15s;
}
.playing-card:hover { translate: 0 -2px }
.playing-card[aria-pressed=true] {
  background: #ffe29a;
  box-shadow: inset 0 0 0 4px #ffe29a, inset 0 0 0 6px #8f2a44, 0 0 1.25rem #e8b95488;
  translate: 0 -.4rem;
}
.formula { color: #8f2a44; font: italic 600 clamp(1.25rem, 4vw, 1.75rem) / 1.2 var(--font-heading) }
.rule { color: #4a4658; font-size: .78rem; line-height: 1.25 }

.reaches {
  position: absolute;
  inset: auto 0 -.6rem;
  display: flex;
  align-items: center;
  gap: .25rem;
  width: fit-content;
  margin-inline: auto;
  padding: .1rem .55rem;
  border-radius: 1rem;
  background: #17693f;
  color: white;
  font-size: .78rem;
  font-weight: 600;
}

@media (width < 44rem) {
  .playing-card { min-height: 0; padding-inline: .5rem }
  .rule { font-size: .72rem }
}
