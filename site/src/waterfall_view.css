.waterfall { container-type: inline-size; display: flex; flex: 1; flex-direction: column; gap: 0.5rem; margin: 0; break-inside: avoid; print-color-adjust: exact; }
figcaption { color: var(--muted-foreground); font-size: 0.75rem; }

.plot { position: relative; display: grid; flex: 1; }
.step { position: relative; display: flex; align-items: stretch; gap: 0; height: auto; padding: 0; border-radius: 0.5rem; cursor: pointer; }
.step:hover { background: color-mix(in srgb, var(--foreground) 4%, transparent); }
.step[aria-pressed="true"] { background: color-mix(in srgb, var(--comparison) 9%, transparent); }
.name { color: var(--muted-foreground); font-size: 0.8125rem; }
.step[aria-pressed="true"] .name { color: var(--primary-text); font-weight: 700; }

.track { position: relative; flex: 1; }
.bar, .amount, .track::after { position: absolute; }
.bar { border-radius: 3px; background: var(--tone); }
.amount { color: var(--tone); font-variant-numeric: tabular-nums; font-weight: 700; white-space: nowrap; }

/* A line leads from the end of each bar to the next bar. */
.step:not(.comparison) .track::after { content: ""; border: 0 solid var(--input); }

@media (prefers-reduced-motion: no-preference) {
  .bar, .amount, .track::after, .tick { transition: inset 0.2s ease-out; }
}

@container (width >= 34rem) {
  /* A column is never narrower than its name or its amount, so they can't run into the next one's. */
  .plot { grid-template-columns: repeat(8, minmax(max-content, 1fr)); min-height: 17rem; padding-left: 2.75rem; }
  .ticks { position: absolute; inset: 0.75rem 0 2rem 2.75rem; }
  .tick { position: absolute; inset: auto 0 var(--at); border-top: 1px solid var(--grid); }
  .tick span { position: absolute; right: calc(100% + 0.4rem); translate: 0 -50%; color: var(--muted-foreground); font-size: 0.6875rem; white-space: nowrap; }

  .step { flex-direction: column-reverse; padding-top: 0.75rem; }
  .name { padding-inline: 0.1rem; font-size: min(2.1cqi, 0.8125rem); line-height: 2rem; text-align: center; }
  .track { display: grid; align-items: end; }
  .bar { inset: calc(100% - var(--end)) 1.85cqi var(--start); min-height: 2px; }
  .bar.cut { border-radius: 3px 3px 0 0; mask: conic-gradient(from -45deg at bottom, #000 90deg, #0000 0) bottom / 10px 200% repeat-x; }
  .amount { position: relative; bottom: var(--end); padding: 0 0.1rem 0.15rem; font-size: min(1.85cqi, 0.875rem); text-align: center; }
  .step:not(.comparison) .track::after { inset: auto -1.85cqi var(--level) calc(100% - 1.85cqi); border-top-width: 1px; }

  /* The filters beside the chart may run below the fold, but it gets only what the text above leaves. */
  @media screen and (width >= 78rem) {
    .plot { min-height: 15rem; max-height: calc(100dvh - 30rem); }
  }

  /* This leaves it room on the first sheet of upright Letter paper. */
  @media print {
    .plot { min-height: 14rem; }
  }
}

@container (width < 34rem) {
  .ticks { display: none; }
  .step { height: 2.5rem; padding: 0 6.75rem 0 0.5rem; }
  .name { width: 5.5rem; line-height: 2.5rem; text-align: left; }
  .bar { inset: 20% calc(100% - var(--end)) 20% var(--start); min-width: 2px; }
  .bar.cut { border-radius: 0 3px 3px 0; mask: conic-gradient(from 45deg at left, #000 90deg, #0000 0) left / 200% 8px repeat-y; }
  .amount { right: -6.25rem; font-size: 0.8125rem; line-height: 2.5rem; }
  .step:not(.comparison) .track::after { inset: 80% auto -20% var(--level); border-left-width: 1px; }
}

/* With very long amounts the chart is always on its side, and each bar is below its name. */
.long-amounts { flex: none; max-width: 33.9rem; }
.long-amounts .step { flex-direction: column; padding: 0 0.5rem; }
.long-amounts :is(.name, .amount) { line-height: 1.25rem; }
.long-amounts .amount { right: 0; bottom: 100%; }
.long-amounts .track::after { display: none; }

/* Forced colors take away any background that isn't one of their own. A solid line could pass for a minus. */
@media (forced-colors: active) {
  .tick { border-top-style: dotted; }
  .bar { forced-color-adjust: none; background: ButtonText; }
  .step[aria-pressed="true"] { --input: CanvasText; forced-color-adjust: none; border-color: Highlight; background: none; box-shadow: inset 0 0 0 2px Highlight; }
  .step[aria-pressed="true"] .name { background: Highlight; color: HighlightText; text-align: center; }
  .step[aria-pressed="true"] .amount { color: CanvasText; }
}
