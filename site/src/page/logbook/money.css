.split-bar { display: flex; height: 10px; margin: 0.6rem 0; overflow: hidden; background: #ffffff1c; border-radius: 5px; }
.split-bar i { transition: flex-grow 0.8s; }
.lifting { background: var(--empties); }
.carrying { background: #2f87a3; }

dl { display: block; margin: 0; font-variant-numeric: tabular-nums; }
dl div { display: flex; align-items: baseline; justify-content: space-between; padding: 0.3rem 0; }
dt { font-size: inherit; font-weight: 400; color: inherit; }
dt i { display: inline-block; width: 9px; height: 9px; margin-right: 0.5em; border-radius: 2px; }
dd { margin: 0; }
.total { margin-bottom: 1rem; border-top: 1px solid #8a806880; }
.total dt { font: 400 1.1em var(--font-heading); color: #f3ead6; }
.total dd { font-size: 1.75em; font-weight: 300; color: var(--empties); }
