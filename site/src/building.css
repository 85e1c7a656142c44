.building {
  --wall: #6b2f45;
  --ledge: #8d4a5c;
  --glass: #1b1533;
  --pier: max(1.5px, 2cqw - 6px);
  --token-size: clamp(1.65rem, 4cqw, 2rem);
  --stamp-size: clamp(.8rem, 2.2cqw, 1.1rem);
  position: relative;
  isolation: isolate;
  container-type: inline-size;
  direction: ltr;
  font-variant-numeric: tabular-nums;
}

.upstairs {
  --token-size: 1.4rem;
  position: relative;
  isolation: isolate;
  display: grid;
  align-content: end;
  justify-items: center;
  gap: .25rem;
  padding: 0 .4rem .4rem;
}
/* The walls go on up, with a hint of more windows. */
.upstairs::before {
  content: "";
  position: absolute;
  inset: 0;
  z-index: -1;
  border-inline: 1.5cqw solid var(--wall);
  background:
    linear-gradient(to top, var(--wall) 30%, transparent 0) bottom / 100% 2.5rem,
    linear-gradient(to right, var(--wall) 14%, var(--glass) 0 86%, var(--wall) 0) left / 10% 100%;
  mask-image: linear-gradient(to top, #000d, transparent);
}
.roof { display: grid; grid-template-columns: 1fr auto 1fr; align-items: center; gap: .5rem; width: 100%; height: 1.5rem }
.preview {
  justify-self: start;
  padding-inline: .6rem;
  border-radius: .3rem;
  background: #ffe29a;
  color: var(--ink);
  font-size: .85rem;
  line-height: 1.5rem;
  white-space: nowrap;
}
.upstairs p { grid-column: 2; margin: 0; color: var(--ivory); font: italic .95rem var(--font-heading) }
.upstairs ul {
  position: relative;
  display: flex;
  flex-wrap: wrap;
  justify-content: center;
  gap: .25rem;
  align-content: safe end;
  height: 3.85rem;  /* This is fixed, so that a preview never moves the cards under the pointer. */
  margin: 0;
  padding: 0;
  overflow-y: auto;
}
.upstairs li {
  display: flex;
  align-items: center;
  gap: .35rem;
  margin: 0;
  padding: .2rem .55rem .2rem .2rem;
  border-radius: .9rem;
  background: var(--background);
  font-size: .85rem;
  font-weight: 600;
  overflow-wrap: anywhere;
}
.origin { color: var(--seat); font-size: .75rem; font-weight: 400 }

.facade { padding-inline: 1.5cqw; background: linear-gradient(var(--ledge) 3px, var(--wall) 0) top / 100% 20% }
.windows {
  position: relative;
  display: grid;
  grid-template-columns: repeat(10, minmax(0, 1fr));
  grid-auto-rows: clamp(3.3rem, 8cqw, 3.9rem);
}
.window {
  position: relative;
  display: grid;
  align-content: start;
  justify-items: center;
  gap: .3rem;
  width: auto;
  min-height: 0;
  margin: 7px var(--pier) 3px;
  padding: .25rem 0 0;
  border-radius: 1.1rem 1.1rem .15rem .15rem;
  background: var(--glass);
  color: #b9b2d6;
  font-size: .8rem;
  font-weight: 600;
  line-height: 1;
  transition: background .6s, color .6s;
}
.window.occupied { background: #45385f; color: white }
.window.lucky { background: var(--brass); color: var(--ink); box-shadow: 0 0 1.1rem #e8b954aa }
.star { width: 1.25rem; height: 1.25rem; fill: currentColor }

/* The trails pass behind this. */
.door-number {
  z-index: 1;
  margin-block: -1px;
  padding: 1px 2px;
  border-radius: .45rem;
  background-color: inherit;
  pointer-events: none;
}

/* A notebook's marks are at a window's edge, where a guest or a star can't hide them. */
.window[data-mark=possible] { outline: 2px solid var(--seat); outline-offset: -1px }
.window.lucky[data-mark=possible] { box-shadow: inset 0 0 0 2px var(--ink), 0 0 1.1rem #e8b954aa }
.window[data-mark=ruled_out] {
  background-image: repeating-linear-gradient(135deg, #8d86a866 0 2px, transparent 0 6px);
}
.corner { position: absolute; right: -1px; bottom: -2px; z-index: 3 }

.window.at-risk:not(.lucky) { background-color: #c9223f }
.alarm { right: auto; left: -2px; width: calc(1.35 * var(--stamp-size)); height: auto; color: var(--ink); fill: #ffe14d }

.figure {
  position: absolute;
  z-index: 2;
  display: grid;
  translate: -50% calc(-50% + .65rem);
  filter: drop-shadow(0 1px 2px #000a);
  pointer-events: none;
}
.figure.away, .figure.checked-out { opacity: 0 }
.figure.checked-out { scale: 2.5 }

.trails { position: absolute; top: .65rem; width: 100%; height: 100%; overflow: visible; pointer-events: none }
.trails line { stroke: var(--seat); stroke-width: 2.5; stroke-dasharray: 0 7; stroke-linecap: round }
.trails circle { fill: var(--seat) }

.vacancy {
  position: absolute;
  bottom: 1px;
  display: grid;
  place-content: center;
  width: calc(10% - 2 * var(--pier) + 2px);
  height: calc(20% - 6px);
  padding: 1rem 0 0;
  border: 2px dashed var(--seat);
  border-radius: 1.2rem 1.2rem .2rem .2rem;
  color: var(--seat);
  translate: -50%;
}
.vacancy:hover, .vacancy[aria-pressed=true] { border-style: solid; background: #fff2 }

.awning {
  height: 1.1rem;
  background: repeating-linear-gradient(to right, var(--ivory) 0 2.5%, #b23a52 0 5%);
  mask: radial-gradient(50% 55% at 50% 40%, #000 96%, transparent) 0 0 / 2.5% 100%,
    linear-gradient(#000 40%, transparent 0);
}

@media (prefers-reduced-motion: no-preference) {
  .figure { transition: left .7s, top .7s, opacity .7s, scale .4s }
  .figure.checked-out { transition: left .7s, top .7s, opacity .6s 1.2s, scale .6s 1.2s }
  @starting-style { .figure { scale: 0 } }
}
