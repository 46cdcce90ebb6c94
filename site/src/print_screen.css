.printout { width: 100%; max-width: 46rem; margin-inline: auto }
article { margin-top: 2rem; overflow-wrap: anywhere }
.time-sheet :global(td) { height: 2.5rem; border-bottom: 1px solid var(--input) }
.time-sheet :global(td:nth-child(n + 3)) { border-inline-start: 1px solid var(--input) }
.runner-notes { break-before: page }
.printed-note { display: grid; gap: 0.5rem; margin-top: 1rem; padding-top: 1rem; border-top: 1px solid var(--input); break-inside: avoid }
.signature { margin: 0; font-style: italic }
.tick { display: flex; align-items: center; gap: 0.5rem }
.tick::after { content: ""; width: 1.5rem; height: 1.5rem; border: 2px solid }

@media print {
  .printout { max-width: none }
  .screen-only { display: none }
  article { margin-top: 0 }
  .time-sheet :global(td:nth-child(n + 3)) { width: 25%; min-width: 9rem }
}
