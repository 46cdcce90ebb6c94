.desks { display: grid; grid-template-columns: repeat(auto-fill, minmax(14rem, 1fr)); gap: 0.75rem; padding: 0; list-style: none }
.desks li { margin: 0 }
.desks a { display: flex; justify-content: space-between; gap: 1rem; color: inherit; text-decoration: none }
.desks a:hover { border-color: var(--primary) }

/* It's used outdoors and in a hurry, so everything in it is large. */
.arrival { display: flex; flex-flow: row wrap; align-items: end; gap: 0.75rem; max-width: none }
.arrival input { width: 8rem; height: 3rem; font-size: 1.5rem; font-weight: 700 }
.arrival button { align-self: end; height: 3rem; font-size: 1rem }
.arrival output { flex: 1 1 14rem; align-content: center; min-height: 3rem; font-size: 1.4rem; font-weight: 600 }
.arrival output .muted { font-size: 1rem; font-weight: 400 }
.arrival :global(.form-error) { flex-basis: 100% }

@media (width < 44rem) {
  .arrival button { flex: 1 }
  .arrival output { min-height: 2rem }
}
