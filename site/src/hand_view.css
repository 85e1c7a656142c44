.hand { display: grid; grid-template-columns: repeat(3, minmax(0, 1fr)); gap: .6rem }

.playing-card {
  display: flex;
  flex-direction: column;
  align-items: stretch;
  justify-content: start;
  gap: .1rem;
  min-height: 8.75rem;
  padding: .8rem .65rem;
  border-radius: .7rem;
  background: var(--ivory);
  box-shadow: inset 0 0 0 4px var(--ivory), inset 0 0 0 5px #b8924099;
  color: var(--ink);
  text-align: center;
  white-space: normal;
  transition: translate .15s, background .15s;
}
.playing-card:hover { translate: 0 -2px }
.playing-card[aria-pressed=true] {
  background: #ffe29a;
  box-shadow: inset 0 0 0 4px #ffe29a, inset 0 0 0 6px #8f2a44, 0 0 1.25rem #e8b95488;
  translate: 0 -.4rem;
}
.formula { color: #8f2a44; font: italic 600 clamp(1.25rem, 4vw, 1.75rem) / 1.2 var(--font-heading) }
.rule { color: #4a4658; font-size: .78rem; line-height: 1.25 }

.hints { display: grid; gap: .15rem; margin-top: auto; padding-top: .3rem; font-size: .78rem; font-weight: 600; line-height: 1.15 }
.reaches, .risk { padding: .15rem .2rem; border-radius: .35rem }
.reaches { display: flex; align-items: center; justify-content: center; gap: .2rem; background: #17693f; color: white }
.risk { background: #f6cdbd; color: #701a30 }
.risk.wins { background: #8f2a44; color: white }
.risk.safe { background: #cfe8d0; color: #12502f }

@media (width < 44rem) {
  .playing-card { min-height: 0; padding: .6rem .5rem .5rem }
  .rule, .hints { font-size: .72rem }
}
