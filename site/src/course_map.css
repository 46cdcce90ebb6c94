.landscape {
  --high-sky: #fdf1dc;
  --low-sky: #fbd9b0;
  --sun: #fffdf5;
  --far-sand: #f3c68c;
  --sand: #e9a85f;
  --ink: #3b1d0e;
  --paper: #fffaf2;
  display: block;
  overflow: hidden;
  border-radius: calc(var(--radius) * 2);
  background:
    radial-gradient(circle at 84% calc(100% - 10.2rem), var(--sun) 1.9rem, transparent 1.95rem),
    linear-gradient(var(--high-sky), var(--low-sky));
  color: var(--ink);
}

@media screen and (prefers-color-scheme: dark) {
  .landscape { --high-sky: #171730; --low-sky: #4a2a44; --sun: #f4e3c3; --far-sand: #3a2233; --sand: #6b3a22; --ink: #fbe9d4; --paper: #24140d }
}

.sky { padding: 1.5rem 1.5rem 0.5rem }
.dunes { position: relative; height: 12rem; container-type: inline-size }
.dunes > svg { display: block; width: 100%; height: 100% }
.far { fill: var(--far-sand) }
.near { fill: var(--sand) }

.checkpoint, .pin { position: absolute; display: flex; align-items: center; justify-content: center; translate: -50% -50%; border-radius: 1rem }
.checkpoint { min-width: 0.8rem; min-height: 0.8rem; border: 2px solid var(--ink); background: var(--paper) }
.checkpoint:has(:global(svg)) { width: 1.6rem; height: 1.6rem }
.checkpoint :global(svg), .pin :global(svg) { width: 0.9rem; height: 0.9rem }

.name { position: absolute; top: calc(50% + 1.1rem); width: 8cqw; font-size: 0.75rem; font-weight: 600; line-height: 1.2; text-align: center; pointer-events: none }
.name.lower { margin-top: 2.3rem }
.name.lower::before { content: ""; position: absolute; bottom: 100%; left: 50%; height: 2.4rem; border-left: 1px dotted }
.name small { display: block; color: inherit; font-size: inherit; font-weight: 400 }

.pin { gap: 0.2rem; min-width: 1.6rem; height: 1.6rem; padding-inline: 0.35rem; font-size: 0.8rem; font-weight: 700; box-shadow: 0 1px 3px #0005 }
.runners, .resting { background: var(--primary); color: var(--primary-foreground) }
.mail { background: var(--paper) }

/* These stand above a checkpoint, on a stalk. */
.resting, .mail { translate: -50% -2.9rem }
.resting::after, .mail::after { content: ""; position: absolute; top: 100%; height: 0.55rem; border-left: 2px solid var(--ink) }

@container (width < 44rem) {
  .name { display: none }
  .checkpoint { min-width: 0.6rem; min-height: 0.6rem }
  .checkpoint:has(:global(svg)) { width: 1.15rem; height: 1.15rem; border-width: 1px }
  .checkpoint :global(svg) { width: 0.7rem; height: 0.7rem }
  .pin { min-width: 1.3rem; height: 1.3rem; padding-inline: 0.25rem; font-size: 0.7rem }
  .resting, .mail { translate: -50% -2.6rem }
}

@media (width < 44rem) {
  .sky { padding: 1rem 1rem 1.25rem }
  .dunes { height: 5.5rem }
  .landscape { background: linear-gradient(var(--high-sky), var(--low-sky)) }
}
