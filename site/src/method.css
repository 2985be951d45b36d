.method { display: grid; gap: 1rem; width: 36rem; }
h2 { outline: none; font-size: 1.375rem; }
dl { display: grid; grid-template-columns: auto 1fr; gap: 0.625rem 1rem; margin: 0; }
dt { color: var(--primary-text); font-weight: 700; }
dd { margin: 0; }
.primary { justify-self: end; }
