main { max-width: 42rem }

.marquee { margin-bottom: 1.75rem }
.marquee h1 { color: var(--ivory); font-size: 2.25rem }

.code { margin: 0; color: var(--brass); font: 600 1.6rem ui-monospace, monospace; letter-spacing: .1em }
li { align-items: center; gap: .75rem }
li > .badge { align-self: center }
li > div { flex: 1; min-width: 0; overflow-wrap: anywhere }
