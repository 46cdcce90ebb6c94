@import "stet/look";

/* The build works out the page's colors from this one, which is the red of a dune at sunset. */
@palette { color: #b4481f; gray: warm }

:root { --font-heading: "Iowan Old Style", "Palatino Linotype", Palatino, Georgia, serif }

.account-link { display: flex; align-items: center; gap: 0.5rem; color: inherit; text-decoration: none }

@media print { .shell:has(.printout) > header { display: none } }

.office-nav { display: flex; gap: 1.5rem; border-bottom: 1px solid var(--border) }
.office-nav + * { margin-top: 1.5rem }
.office-nav a { padding-block: 0.5rem; margin-bottom: -1px; border-bottom: 2px solid transparent; color: var(--muted-foreground); font-weight: 500; text-decoration: none }
.office-nav a[aria-current] { border-color: var(--primary); color: var(--foreground) }

/* A form whose fields and button share a line, if there's room. */
.inline-form { display: flex; flex-flow: row wrap; align-items: start; gap: 0.75rem 1rem; max-width: none }
.inline-form > div { flex: 1 1 13rem }
.inline-form > button { margin-top: 1.6rem }
.inline-form > label { margin-top: 2rem }
.inline-form > .form-error { flex-basis: 100% }

@media (width < 44rem) {
  .office-nav { gap: 1rem }
  .inline-form > button, .inline-form > label { flex-basis: 100%; margin-top: 0 }
}

.bib { display: inline-block; min-width: 2.6em; padding: 0.1em 0.4em; border: 1px solid var(--input); border-radius: 0.25em; background: var(--card); font-family: var(--font-sans); font-weight: 700; font-variant-numeric: tabular-nums; text-align: center }
td > .badge:not(.warning) { margin-inline-start: 0.5rem }

/* Notes, as their writers and the marshals see them. */
.notes { display: grid; gap: 0.75rem; margin-bottom: 0; padding: 0; list-style: none }
.note { display: grid; gap: 0.75rem; margin: 0 }
.note > footer { display: flex; flex-wrap: wrap; align-items: center; justify-content: space-between; gap: 0.5rem }
.note-paper { font-family: var(--font-heading); font-size: 1.15rem; line-height: 1.45 }
textarea.note-paper { min-height: 7rem }
blockquote.note-paper { margin: 0; padding: 0; border: 0; color: inherit; overflow-wrap: anywhere; white-space: pre-line }
.note-hint { display: flex; max-width: none; justify-content: space-between; margin: 0.35rem 0 0; color: var(--muted-foreground); font-size: 0.85rem }
.news { display: flex; flex-wrap: wrap; align-items: center; gap: 0.25rem 0.6rem }
.news small { color: var(--muted-foreground) }
.destination { display: flex; max-width: none; align-items: center; gap: 0.5rem; margin: 0; padding: 0.6rem 0.75rem; border-radius: var(--radius); background: var(--secondary) }
.destination.warning { background: var(--warning-soft) }
.new-note { max-width: none }
.field-pair { display: grid; grid-template-columns: repeat(auto-fit, minmax(10rem, 1fr)); gap: 1rem }

.pasted-list { min-height: 10rem; max-height: 50dvh }
/* A dialog that's opened from a row would take its cell's alignment. */
td dialog { text-align: start }
.row-buttons { display: flex; justify-content: end; gap: 0.25rem }

.sign-in { width: 100%; max-width: 24rem; margin-inline: auto }
.signed-out { visibility: hidden }
.sign-in-again { width: 26rem; border: 0; background: none; box-shadow: none }
.sign-in-again[open] { display: grid; gap: 1rem }
.sign-in-again > .row { order: -1 }
.sign-in-again::backdrop { background: var(--background) }
fieldset[name=code] { display: contents }
