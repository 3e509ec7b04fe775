#logbook-button { flex: none; pointer-events: auto; }
#logbook-button[aria-expanded=true] { color: var(--cargo); border-color: currentColor; }

.logbook { --margin: 1.1rem; display: flex; flex-direction: column; min-height: 0; font-size: 14px; color: #c9d4df; background: linear-gradient(#101a28, #0a111b 18rem); outline: none; }
header { display: flex; flex-wrap: wrap; align-items: center; gap: 0.4rem; padding: 0.9rem calc(var(--margin) - 0.4rem) 0.6rem var(--margin); }
h2 { margin-right: auto; font: 400 1.7em var(--font-heading); white-space: nowrap; color: #f3ead6; }
h2 em { color: var(--cargo); }
.pages { position: relative; min-height: 0; padding: 0 var(--margin) 1rem; overflow-y: auto; scrollbar-width: thin; }

.pages :global(h3) { margin-top: 0.8rem; font: 400 1.2em var(--font-heading); color: #f3ead6; }
.pages :global(.note) { margin: 0.7rem 0 0.4rem; font-size: 0.9em; line-height: 1.35; color: #93a2b3; }
.pages :global(.cargo) { color: var(--cargo); }
.pages :global(.empties) { color: var(--empties); }
.pages :global([role=tab]) { font-size: 1em; }

/* Every table is ruled like a ledger, and set close enough to need no scrolling. */
.pages :global(table) { width: 100%; font-size: 0.95em; font-variant-numeric: tabular-nums; background: none; }
.pages :global(:is(th, td)) { height: auto; padding: 0.2rem 0.3rem; overflow: visible; background: none; border-color: #ffffff12; }
.pages :global(thead th) { font-size: 0.85em; font-weight: 400; line-height: 1.15; white-space: normal; vertical-align: bottom; color: #93a2b3; border-color: #8a806880; }
.pages :global(:is(th, td):first-child) { padding-left: 0.2rem; }

/* The cells have no background, so the table's own hover would show only past each end of a row. */
.pages :global(tbody tr) { --row-background: transparent; }

@media (max-width: 700px) {
  .logbook { --margin: 0.8rem; }
  h2 { font-size: 1.2em; }
  .segmented button { padding-inline: 0.45rem; }
  .pages :global(table) { font-size: 0.87em; }
  .pages :global(:is(th, td)) { padding-inline: 0.15rem; }
  #logbook-button { position: absolute; bottom: calc(100% + 0.3rem); right: 0; }
}
