.finale {
  --token-size: 3.5rem;
  display: flex;
  flex-wrap: wrap;
  align-items: center;
  justify-content: center;
  gap: 1rem;
}
.finale > div { flex: 1 1 16rem }
.finale h2 { margin: 0; color: var(--ivory); font: 600 1.5rem var(--font-heading) }
.finale p { margin: .25rem 0 0 }

@media (prefers-reduced-motion: no-preference) {
  .winner { animation: cheer .4s ease-out 10 alternate }
}
@keyframes cheer { to { translate: 0 -.6rem; rotate: -8deg } }
