.stamp {
  display: inline-grid;
  flex: none;
  place-items: center;
  width: var(--stamp-size, .9rem);
  aspect-ratio: 1;
  color: var(--ink);
}
.stamp :global(svg) { width: 85%; height: 85%; stroke-width: 4 }
.stamp.used { border-radius: 50%; background: #5fe39a }
.stamp.ruled_out { border-radius: .15rem; background: #cfc9e0 }
.stamp.possible { border: 2px solid var(--seat); border-radius: .45rem .45rem .1rem .1rem }

.sign { position: absolute; inset: auto 0 -.3rem; font-size: .8rem }
/* A long name pushes the legend out of sight before it's cut short itself. */
.sign p {
  display: flex;
  flex-wrap: wrap;
  justify-content: center;
  gap: 0 .3rem;
  max-width: none;
  height: 1.4rem;
  margin: 0;
  padding-inline: .4rem;
  border-radius: 0 0 .4rem .4rem;
  background: var(--secondary);
  line-height: 1.4rem;
  white-space: nowrap;
  overflow: hidden;
}
.sign strong { overflow: hidden; text-overflow: ellipsis }
.count, .legend { display: flex; align-items: center; gap: .25rem; min-width: 0 }
.legend { font-size: .75rem }
.legend .stamp { margin-inline-start: clamp(.2rem, 4cqw - .6rem, 1rem) }
