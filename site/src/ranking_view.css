.ranking { gap: 0; padding: 0.875rem 0.375rem 0; }
hgroup { padding: 0 0.625rem 0.25rem; break-inside: avoid; break-after: avoid; }
h2 { font-size: 1.1875rem; }
hgroup p { margin-top: 0.25rem; color: var(--muted-foreground); font-size: 0.8125rem; }

.products { margin-inline: 0; padding-inline: 0; scrollbar-width: thin; }
.products :global(td) { padding: 0.3rem 0.5rem; }
.products :global(th) { padding-inline: 0.5rem; }
.products :global(td:nth-child(2)) { padding-right: 0; }
.products :global(:is(tr, th, td)) { background: var(--card); }
.products :global(tr) { break-inside: avoid; }
.product { line-height: 1.3; overflow-wrap: anywhere; }
.product small { display: block; color: var(--muted-foreground); font-size: 0.75rem; }
.product button { display: block; font-size: 0.75rem; }
.amount { display: grid; gap: 0.2rem; min-width: 5.5rem; color: var(--tone); font-variant-numeric: tabular-nums; font-weight: 700; text-align: right; }
.long-amounts .amount { font-size: 0.75rem; }
.long-amounts :global(table) { min-width: 0 !important; }

/* Evidence with a line for each channel runs on below the amount, so that the lines needn't wrap. */
.by-channel .products :global(td) { overflow: visible; vertical-align: top; }
.by-channel .product small { position: relative; margin-right: -6.5rem; }
.by-channel .product small:first-of-type { margin-top: 0.875rem; }

footer { display: flex; justify-content: space-between; padding: 0.625rem 0.5rem; border-top: 1px solid var(--input); font-weight: 700; }

/* Beside the waterfall, the table scrolls in whatever height the row has. */
@media screen and (width >= 62rem) {
  .ranking { contain: size; }
  .products { flex: 0 1 auto; min-height: 0; max-height: 100%; }
}
