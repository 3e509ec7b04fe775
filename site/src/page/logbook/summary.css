.headline { display: grid; gap: 0.6rem; padding-bottom: 0.8rem; }
.period { display: flex; flex-wrap: wrap; align-items: baseline; justify-content: space-between; column-gap: 0.8rem; }
.period b { font: 400 1.1em var(--font-heading); color: #f3ead6; }
.period small { color: var(--cargo); }

dl { display: flex; flex-wrap: wrap; justify-content: space-between; gap: 0.5rem; margin: 0; }
dl div { display: flex; flex-direction: column-reverse; }
dt { font-size: 0.82em; font-weight: 400; white-space: nowrap; color: #93a2b3; }
dd { margin: 0; font-size: 1.75em; font-weight: 300; line-height: 1.15; font-variant-numeric: tabular-nums; color: var(--tone); }
.figure-filled { --tone: var(--cargo); }
.figure-lost { --tone: #ff7b7b; }
.figure-refused { --tone: #a9b7c6; }
.figure-weekly_cost, .figure-order_cost { --tone: var(--empties); }

.comparison { display: grid; gap: 0.3rem; }
.comparison b { font-weight: 600; color: var(--tone); }

@media (max-width: 700px) {
  dl { gap: 0.2rem; }
  dt { font-size: 0.72em; }
  dd { font-size: 1.4em; }
}
