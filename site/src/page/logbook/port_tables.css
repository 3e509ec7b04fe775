b { font-family: var(--font-heading); }
.lost:not(.nil) { font-weight: 700; color: #ff7b7b; }
.nil { color: #74849a; }
.port-orders :global(table), .sources :global(table) { table-layout: fixed; }

.sources th:first-child { width: 6.8em; }
.sources th + th { text-align: center; }
.sources th b { font-size: 1.1em; writing-mode: vertical-rl; rotate: 180deg; }
.sources :global(tbody td) { border: none; }
.sources :global(tbody td + td) { padding: 1px; }
.shaded { display: block; padding: 0.55rem 0; text-align: center; border-radius: 3px; }
.shaded:not(.nil) { color: white; }
.shaded.bright { font-weight: 600; color: #06121a; }
