.runner { --column-width: 22rem }
.runner h3 { margin-top: 2rem }

/* The checkpoints are beads on a line, which is filled in as far as the runner has come. */
.splits { margin: 1.25rem 0; padding: 0; list-style: none }
.splits li { position: relative; display: flex; justify-content: space-between; gap: 1rem; margin: 0 0 0 0.4rem; padding: 0 0 1rem 1.25rem; border-left: 2px solid var(--border) }
.splits li:has(+ .passed) { border-color: var(--primary) }
.splits li:last-child { padding-bottom: 0; border-color: transparent }
.splits li > * { margin-top: -0.35rem }
.splits li::before { content: ""; position: absolute; top: 0; left: calc(-0.4rem - 1px); box-sizing: border-box; width: 0.8rem; height: 0.8rem; border: 2px solid var(--input); border-radius: 50%; background: var(--background) }
.splits .passed::before { border-color: var(--primary); background: var(--primary) }
.splits [aria-current]::before { box-shadow: 0 0 0 4px var(--selected) }
.splits b { font-weight: 600 }
.splits small { display: block; color: var(--muted-foreground) }
.splits .number { white-space: nowrap }

@media (width < 44rem) {
  .stats dt + dd { font-size: 1.3rem }
}
