.desk { display: grid; align-content: space-between; gap: .6rem; padding: .9rem; font-size: .92rem }
.desk p { margin: 0 }

/* On a phone the desk is one row, so that a whole turn fits on the screen. */
@media (width < 44rem) {
  .desk {
    grid-template-columns: 1fr auto;
    align-items: center;
    padding: .5rem .75rem;
    font-size: .85rem;
  }
}
