aside { position: absolute; top: 6rem; right: 1.1rem; width: 12.8rem; padding: 0.3rem 0.7rem 0.5rem; font-size: 0.92em; background: #0a111be8; border: 1px solid #ffffff22; border-radius: 8px; }
header, li { display: flex; align-items: center; justify-content: space-between; }
h2 { font-size: 1.15em; font-weight: 400; }
button { margin-right: -0.4rem; }
ol { margin: 0 0 0.3rem; padding: 0; }
li { color: var(--empties); }
li.full { color: var(--cargo); }
li:not(:last-child) { opacity: 0.65; }
p { padding-top: 0.3rem; border-top: 1px solid #ffffff22; }

@media (max-width: 700px) { li:not(:last-child) { display: none; } }
