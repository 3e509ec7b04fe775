.summary { flex: 1; display: flex; align-items: center; justify-content: space-between; gap: 0.5rem; }
strong { font-size: 2.3rem; font-weight: 300; line-height: 1; color: var(--cargo); }
.bar { display: flex; height: 7px; margin-bottom: 0.2rem; border-radius: 4px; overflow: hidden; }
.bar i { transition: flex-grow 0.8s; }
.filled { background: var(--cargo); }
.no-box { background: var(--shortage); }
.no-ship { background: #56657a; }

section.planner { gap: 0.15rem; }
.planner p { flex: 1; line-height: 1.3; text-wrap: wrap; min-height: 0; overflow-y: auto; }
.lifts { color: var(--empties); }
.margin { display: flex; align-items: center; gap: 0.6rem; font-weight: 400; }
.margin input { flex: 1; width: 0; height: 1rem; min-height: 0; }
.margin span { width: 2.6em; text-align: right; font-variant-numeric: tabular-nums; }
