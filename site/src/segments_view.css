.filters { gap: 0.5rem; padding: 0.75rem 0.5rem; }

/* On a phone the lists scroll sideways, so that they don't push the result out of reach. */
.groups { display: grid; flex: 1; grid-auto-columns: minmax(13.5rem, 1fr); grid-auto-flow: column; gap: 0.375rem; overflow-x: auto; }
.group { outline: none; }
header { display: flex; align-items: center; justify-content: space-between; height: 1.375rem; padding-inline: 0.5rem; }
header button { font-size: 0.75rem; }
h2 { font-size: 1rem; }
p { padding-inline: 0.5rem; color: var(--muted-foreground); font-size: 0.75rem; }

.segment { display: grid; grid-template-columns: auto 1fr auto; align-items: center; gap: 0.1rem 0.4rem; width: 100%; padding: 0.25rem 0.5rem 0.3rem; border-radius: 0.375rem; font-size: 0.8125rem; line-height: 1.25; text-align: left; white-space: nowrap; cursor: pointer; }
.segment:hover { background: color-mix(in srgb, var(--foreground) 4%, transparent); }
.segment[aria-pressed="true"] { background: color-mix(in srgb, var(--comparison) 9%, transparent); }
.segment :global(.meter) { grid-column: 2 / -1; }
.amount { color: var(--tone); font-size: 0.75rem; font-variant-numeric: tabular-nums; }
.narrowed .segment[aria-pressed="false"] { --tone: var(--muted-foreground); color: var(--tone); }
.narrowed .segment[aria-pressed="false"] :global(.meter) { opacity: 0.45; }

.box { display: grid; grid-row: span 2; place-content: center; width: 0.875rem; height: 0.875rem; border: 1px solid var(--input); border-radius: 0.2rem; color: transparent; }
.box :global(svg) { width: 0.75rem; height: 0.75rem; stroke-width: 3; }
[aria-pressed="true"] .box { border-color: var(--primary); background: var(--primary); color: var(--primary-foreground); }

@media (pointer: coarse) {
  .segment { padding-block: 0.55rem; }
}

@media screen and (width >= 78rem) {
  .groups { grid-auto-columns: 1fr; grid-auto-flow: row; overflow: visible; }
}
