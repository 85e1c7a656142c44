.home { display: grid; grid-template-columns: minmax(0, 1fr) 21rem; gap: 2rem; align-items: start }

.listing { display: flex; align-items: center; gap: 1rem; color: inherit; text-decoration: none }
.listing:hover { border-color: var(--brass) }
.listing > div { flex: 1; min-width: 0; overflow-wrap: anywhere }
.listing h3 { font-family: var(--font-heading); font-size: 1.25rem }

.listing p { margin: 0 }
.listing .badge { max-width: 35%; white-space: normal; overflow-wrap: anywhere }
.tokens { --token-size: 1.4rem; display: flex; flex-wrap: wrap; justify-content: center; gap: 2px; width: 4.5rem }
.past { margin-top: 1rem }

@media (width < 48rem) {
  .home { grid-template-columns: minmax(0, 1fr) }
}
