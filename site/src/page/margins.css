.corner { position: absolute; margin: 0.9rem 1.1rem; padding: 0; list-style: none; color: #a9b7c6; text-shadow: 0 0 6px #070b12, 0 0 3px #070b12; pointer-events: none; }
.corner button { pointer-events: auto; }

.title { top: 0; left: 0; }
h1 { font-size: clamp(1.1rem, 1.9vw, 2rem); font-weight: 400; color: #f3ead6; }
h1 em { color: var(--empties); }
.title p { max-width: 14em; }

.clock { top: 0; right: 0; display: grid; justify-items: end; gap: 0.3rem; text-align: right; }
.news { flex-wrap: nowrap; align-items: center; }
.clock p { max-width: 13em; }
time { font-family: var(--font-heading); font-size: 1.15em; color: #f3ead6; }
time small { display: inline-block; width: 2.3em; text-align: left; }
.unusual { color: var(--cargo); }

.key, .hints { bottom: 0; font-size: 0.9em; }
.key { left: 0; }
.key li { display: grid; grid-template-columns: 30px auto; gap: 0.6em; align-items: center; }
.key span { display: flex; gap: 2px; }
.full-wake { height: 6px; border-radius: 3px; background: var(--cargo); }
.hollow-wake { height: 10px; background: radial-gradient(transparent 2.5px, var(--empties) 3px 4px, transparent 4.6px) 0 0 / 10px 10px; }
.box { width: 14px; height: 8px; border: 1.5px solid #ff77b7; }
.box.full { background: #ff77b7; }

.hints { right: 0; text-align: right; }
.hints b { color: #f3ead6; font-weight: 600; }

@media (max-width: 700px) {
  .title p { display: none; }
  .clock { top: 2rem; left: 0; justify-items: stretch; text-align: left; }
  .clock p { max-width: none; }
  time { margin-right: auto; }
}
