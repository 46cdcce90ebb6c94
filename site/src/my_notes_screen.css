.thread { display: grid; grid-template-columns: 15rem minmax(0, 1fr); align-items: start; gap: 0.75rem 2rem }
.thread + .thread { margin-top: 1.5rem; padding-top: 1.5rem; border-top: 1px solid var(--border) }
.thread .notes { margin: 0 }
.addressee { display: flex; flex-wrap: wrap; align-items: center; gap: 0.5rem 0.75rem }
.addressee h2 { flex-basis: 100%; font-family: var(--font-heading); font-size: 1.4rem }

@media (width < 50rem) {
  .thread { grid-template-columns: minmax(0, 1fr) }
}
