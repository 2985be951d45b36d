.filters { gap: 0.5rem; padding: 0.75rem 0.5rem; }

/* The lists are side by side where there's room, and a long one scrolls within itself. */
.groups { display: grid; flex: 1; grid-template-columns: repeat(auto-fit, minmax(min(13.5rem, 100%), 1fr)); gap: 0.375rem; }
.group { outline: none; }
header { display: flex; align-items: center; justify-content: space-between; height: 1.375rem; padding-inline: 0.5rem; }
header button { font-size: 0.75rem; }
h2 { font-size: 1rem; }
p { padding-inline: 0.5rem; color: var(--muted-foreground); font-size: 0.75rem; }

/* A long name takes the whole width, and its amount goes below it. */
.segment { position: relative; display: flex; flex-wrap: wrap; align-items: center; gap: 0.1rem 0.4rem; width: 100%; padding: 0.25rem 0.5rem 0.3rem 1.775rem; border-radius: 0.375rem; font-size: 0.8125rem; line-height: 1.25; text-align: left; white-space: nowrap; outline-offset: -2px; cursor: pointer; }
.segment:hover { background: color-mix(in srgb, var(--foreground) 4%, transparent); }
.segment[aria-pressed="true"] { background: color-mix(in srgb, var(--comparison) 9%, transparent); }
.segment :global(.meter) { flex-basis: 100%; }
.name { display: -webkit-box; -webkit-box-orient: vertical; -webkit-line-clamp: 3; overflow: hidden; flex: auto; overflow-wrap: anywhere; white-space: normal; }
.amount { margin-left: auto; color: var(--tone); font-size: 0.75rem; font-variant-numeric: tabular-nums; }
.narrowed .segment[aria-pressed="false"] { --tone: var(--muted-foreground); color: var(--tone); }
.narrowed .segment[aria-pressed="false"] :global(.meter) { opacity: 0.45; }

.box { position: absolute; left: 0.5rem; display: grid; place-content: center; width: 0.875rem; height: 0.875rem; border: 1px solid var(--input); border-radius: 0.2rem; }
.box :global(svg) { width: 0.75rem; height: 0.75rem; stroke-width: 3; }
[aria-pressed="false"] .box :global(svg) { visibility: hidden; }
[aria-pressed="true"] .box { border-color: var(--primary); background: var(--primary); color: var(--primary-foreground); print-color-adjust: exact; }

/* The look would write a chosen name in the color for a highlight, which it doesn't have here. */
@media (forced-colors: active) {
  .segment[aria-pressed="true"] { forced-color-adjust: auto; border-color: Highlight; color: ButtonText; }
  [aria-pressed="true"] .box { forced-color-adjust: none; border-color: Highlight; background: Highlight; color: HighlightText; }
}

@media (pointer: coarse) {
  .segment { padding-block: 0.55rem; }
}

@media screen {
  .names { max-height: 14.5rem; overflow-y: auto; scrollbar-width: thin; }
}
