@import "stet/look";

@palette { color: #4146b8; gray: warm }

:root {
  --font-heading: "Iowan Old Style", Charter, Georgia, "Liberation Serif", serif;
  --paper: light-dark(#f5f2ec, #141312);
  --grid: color-mix(in srgb, var(--foreground) 8%, transparent);
  --base: light-dark(#55718c, #93aec8);
  --comparison: light-dark(#4146b8, #a3a6ff);
  --up: light-dark(#0c7a63, #4cc9a8);
  --down: light-dark(#bf4129, #ff8e75);
}

/* Each of these gives its color to the bars and amounts in it. */
.base { --tone: var(--base); }
.comparison { --tone: var(--comparison); }
.up { --tone: var(--up); }
.down { --tone: var(--down); }
.flat { --tone: var(--muted-foreground); }

html, body { background: var(--paper); }
h1, h2, h3, p { margin: 0; }
h2 { font-family: var(--font-heading); }

main {
  display: grid;
  grid-template-columns: minmax(0, 1fr);
  gap: 0.75rem;
  max-width: 100rem;
  margin: 0 auto;
  padding: 0.875rem clamp(0.625rem, 1.5vw, 2rem);
}

.masthead { display: flex; flex-wrap: wrap; align-items: baseline; gap: 0.25rem 1rem; grid-column: 1 / -1; }
.masthead h1 { font-size: 1.625rem; }
.masthead .source { flex: 1 1 auto; overflow-wrap: anywhere; }
.masthead .row { --gap: 0.25rem; }

.panel {
  display: flex;
  flex-direction: column;
  gap: 0.75rem;
  min-width: 0;
  padding: 1rem;
  border: 1px solid var(--border);
  border-radius: 0.75rem;
  background: var(--card);
}

/* A grid or a flex box that's split between sheets can lay one part over the next. */
@media print {
  main, .panel { display: block; }
  .panel { margin-top: 0.75rem; }
}

@media screen and (62rem <= width < 78rem) {
  main { grid-template-columns: minmax(0, 1fr) 22.5rem; }
  .filters { grid-column: 1 / -1; }
}

@media screen and (width >= 78rem) {
  main {
    grid-template: auto auto 1fr / minmax(14.5rem, 0.3fr) minmax(37rem, 1fr) minmax(22.5rem, 0.55fr);
    min-height: min(100dvh, 66rem);
  }
}
