main { max-width: 42rem }

.marquee {
  margin-bottom: 1.75rem;
  padding: 1.5rem;
  border: 3px dotted var(--brass);
  border-radius: 1.25rem;
  background: #2a1530;
  box-shadow: 0 0 0 .4rem #2a1530, 0 0 3rem #e8b95430;
  text-align: center;
}
.marquee h1 { color: var(--ivory); font-size: 2.25rem; overflow-wrap: anywhere }
.marquee p { max-width: none }

.code { margin: 0; color: var(--brass); font: 600 1.6rem ui-monospace, monospace; letter-spacing: .1em }
li { align-items: center; gap: .75rem }
li > .badge { align-self: center }
li > div { flex: 1; min-width: 0; overflow-wrap: anywhere }
