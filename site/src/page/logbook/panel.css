#logbook-button { flex: none; pointer-events: auto; }
#logbook-button[aria-expanded=true] { color: var(--cargo); border-color: currentColor; }

.logbook { --margin: 1.1rem; display: flex; flex-direction: column; min-height: 0; color: #c9d4df; background: linear-gradient(#101a28, #0a111b 18rem); outline: none; }
header { display: flex; align-items: center; gap: 0.4rem; padding: 0.9rem calc(var(--margin) - 0.4rem) 0.6rem var(--margin); }
h2 { margin-right: auto; font: 400 1.7em var(--font-heading); white-space: nowrap; color: #f3ead6; }
h2 em { color: var(--cargo); }
.pages { position: relative; min-height: 0; padding: 0 var(--margin) 1rem; overflow-y: auto; scrollbar-width: thin; }

@media (max-width: 700px) {
  .logbook { --margin: 0.8rem; }
  h2 { font-size: 1.3em; }
  #logbook-button { position: absolute; top: -2.2rem; right: 0; }
}
