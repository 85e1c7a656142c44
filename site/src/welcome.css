.welcome {
  display: grid;
  grid-template-columns: minmax(0, 1fr);
  gap: 1.25rem 4rem;
  max-width: 70rem;
  margin-inline: auto;
  padding: 2rem 1rem;
}
.pitch h1 { margin: 0 0 .75rem; color: var(--ivory); font-size: clamp(2rem, 5vw, 3rem); line-height: 1.1 }
.pitch p { color: var(--muted-foreground); font-size: 1.1rem }

@media (width >= 52rem) {
  .welcome { grid-template-columns: minmax(0, 1fr) 22rem }
  .entrance { grid-area: 1 / 2 / 3; align-self: center }
}
