ul { margin: 0; padding: 0; min-height: 0; overflow-y: auto; }
li { display: flex; align-items: center; }
b { width: 5.2em; font-family: var(--font-heading); }
button { width: 1.75rem; height: 1.4rem; min-height: 0; padding: 0; }
.stops { flex: 1; display: flex; gap: 3px; min-width: 0; padding: 4px 0; overflow: hidden; }
.stops i { flex: none; width: 8px; height: 8px; border-radius: 50%; background: currentColor; }
.ships { width: 4em; text-align: center; font-variant-numeric: tabular-nums; }

@media (pointer: coarse) { button { width: 2.2rem; height: 2.2rem; } }
