.plot { flex: 1; display: flex; align-items: center; gap: 0.8rem; min-height: 0; }
svg { flex: 1; width: 0; height: 5.4rem; border-radius: 4px; }
svg, .full { background: #e59a38; }
.east { fill: #2b3d57; background: #2b3d57; }
.at-sea { fill: var(--empties); background: var(--empties); }
.west { fill: #2f87a3; background: #2f87a3; }
