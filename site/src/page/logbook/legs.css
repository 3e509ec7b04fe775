.loop :global(table) { table-layout: fixed; }
.loop :global(th:first-child) { width: 40%; }
.loop :global(tbody tr) { outline-offset: -2px; }
.running :global(tbody tr:is(:hover, :focus)) { color: white; background: #ffffff12; }
.badge { font-family: var(--font-sans); vertical-align: 0.1em; }

/* As in the wakes, cargo is solid and empties are hollow. */
.slots { display: flex; height: 7px; margin: 0.1rem 0 0.2rem; overflow: hidden; background: #ffffff1c; border-radius: 4px; }
.slots i { flex-basis: 0; transition: flex-grow 0.8s; }
.full { background: var(--cargo); }
.hollow { background: radial-gradient(transparent 1.4px, var(--empties) 2px 3.2px, transparent 3.8px) 0 0 / 7px 7px; }
