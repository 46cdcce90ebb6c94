.reading { --gap: 1.25rem; width: 100%; max-width: 46rem; margin-inline: auto }
.back { display: flex; align-items: center; gap: 0.4rem; width: fit-content }
h1 .bib { font-size: 0.75em; vertical-align: 0.1em }
.notes { margin: 0 }
.note-paper { font-size: 1.5rem }
.signature { margin: 0; font-style: italic; overflow-wrap: anywhere }
.writer { overflow-wrap: anywhere }
.delivered { background: transparent; box-shadow: none }
.delivered .note-paper { color: var(--muted-foreground) }
.note footer { min-height: 3rem }
.large { height: 3rem; padding-inline: 1.25rem; font-size: 1rem }

@media (width < 44rem) {
  .note-paper { font-size: 1.3rem }
  .large { width: 100% }
}
