/* On paper, the headline and the cautions stay with the chart, if they fit on one sheet. */
.result { gap: 0; break-inside: avoid; }
.scope { color: var(--primary-text); font-size: 0.75rem; font-weight: 700; overflow-wrap: anywhere; }

/* The switch is above the headline, so that it stays put when that changes length. */
.settings { display: flex; align-items: start; justify-content: space-between; gap: 0.75rem; }
.rounding { flex: none; gap: 0.375rem; margin-block: -0.5rem; padding-block: 0.5rem; font-size: 0.75rem; white-space: nowrap; }

header { display: flex; flex-wrap: wrap; align-items: center; gap: 0.25rem 0.75rem; }
h2 { font-size: clamp(1.375rem, 2.4vw, 2rem); font-variant-numeric: lining-nums; }
.percent { padding: 0.1rem 0.6rem; border-radius: 1rem; background: color-mix(in srgb, var(--tone) 10%, transparent); color: var(--tone); font-weight: 700; }
.reasons { margin-block: 0.375rem 0.75rem; color: var(--muted-foreground); }

.caution, .damaged-link { display: flex; flex-wrap: wrap; align-items: center; gap: 0.375rem 0.625rem; margin-top: 0.375rem; padding: 0.5rem 0.75rem; border-radius: 0.5rem; background: var(--warning-soft); color: var(--warning); font-size: 0.8125rem; }
.cautions p { flex: 1 1 14rem; }

@media screen {
  .scope { max-height: 3.5lh; overflow-y: auto; }
}
