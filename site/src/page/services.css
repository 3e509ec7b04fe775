ul { margin: 0; padding: 0; min-height: 0; overflow-y: auto; }
li { display: flex; flex-wrap: wrap; align-items: center; }
.controls { display: flex; align-items: center; margin-left: auto; }
b { width: 5.2em; font-family: var(--font-heading); }
button { width: 1.75rem; height: 1.4rem; min-height: 0; padding: 0; }
.stops { flex: 1 0 1.2rem; display: flex; flex-wrap: wrap; gap: 3px; padding: 4px 0; }
.stops i { flex: none; width: 8px; height: 8px; border-radius: 50%; background: currentColor; }
.size { width: auto; margin-left: 0.2rem; padding: 0 0.25rem; font-size: 0.75rem; font-variant-numeric: tabular-nums; border-block: 1px solid transparent; background-clip: padding-box; }
.ships { width: 4em; text-align: center; font-variant-numeric: tabular-nums; }

@media (pointer: coarse) { button { width: 2.2rem; height: 2.2rem; } }
