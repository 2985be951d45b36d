.timeline { grid-column: 1 / -1; gap: 0.25rem; padding-block: 0.75rem 0.625rem; }
.lanes { display: grid; grid-template-columns: 13.5rem minmax(0, 1fr); gap: 0.25rem 0.75rem; }

.period { align-self: center; padding-left: 0.625rem; border-left: 4px solid var(--tone); }
.period h2 { color: var(--tone); font: 700 0.8125rem var(--font-sans); }
.period small { margin-left: 0.25rem; color: var(--muted-foreground); font-size: inherit; font-weight: 400; }
.period :global(.dates) { margin-left: -0.375rem; padding-inline: 0.375rem; color: var(--foreground); font-size: 0.875rem; }

.lane { position: relative; height: 3.5rem; border-radius: 0.25rem; background: var(--muted); touch-action: pan-y; user-select: none; }
.lane svg { display: block; width: 100%; height: 100%; }
.readout, .lane svg { pointer-events: none; }
.grip-outside { cursor: crosshair; }
.grip-middle { cursor: grab; }
.grip-start, .grip-end { cursor: ew-resize; }
.whole { fill: color-mix(in srgb, var(--foreground) 13%, transparent); }
.picked { fill: var(--tone); }

.band { position: absolute; inset-block: 0; border-radius: 2px; background: color-mix(in srgb, var(--tone) 14%, transparent); outline: 1px solid var(--tone); }
.band::before, .band::after { content: ""; position: absolute; inset-block: 30%; box-sizing: border-box; width: 7px; border: 1px solid var(--tone); border-radius: 4px; background: var(--card); }
.band::before { left: -4px; }
.band::after { right: -4px; }

.readout { position: absolute; inset-block: 0; border-left: 1px dashed var(--foreground); }
.readout span { position: absolute; top: 2px; left: 0.375rem; padding: 0 0.375rem; border-radius: 0.25rem; background: var(--foreground); color: var(--background); font-size: 0.6875rem; font-variant-numeric: tabular-nums; white-space: nowrap; }
.readout.leftward span { right: 0.375rem; left: auto; }

.events { container-type: inline-size; position: relative; grid-column: -2; height: 0.875rem; }
.event { position: absolute; bottom: -0.25rem; display: flex; margin-left: -0.25rem; }
.event > :global(button) { display: flex; align-items: center; gap: 0; height: 1.375rem; padding: 0; color: var(--muted-foreground); font-size: 0.6875rem; white-space: nowrap; cursor: pointer; }
.event > :global(button:hover) { color: var(--foreground); }
.event :global(svg) { width: 0.875rem; height: 0.875rem; }

@container (width < 58rem) {
  .title { display: none; }
}

.months { position: relative; grid-column: -2; height: 1rem; color: var(--muted-foreground); font-size: 0.6875rem; }
.months span { position: absolute; padding-left: 0.2rem; border-left: 1px solid var(--border); }
.months b { color: var(--foreground); }

footer, .snap { display: flex; flex-wrap: wrap; align-items: center; justify-content: space-between; gap: 0.5rem; }
footer { color: var(--muted-foreground); font-size: 0.75rem; }
footer p { flex: 1 1 18rem; }
.presets { width: 13.75rem; }

@media (width < 64rem) {
  footer p { flex-basis: 100%; order: 1; }
  .presets { width: auto; }
  .months span:not(.major) { display: none; }
}

@media (width < 44rem) {
  .lanes { grid-template-columns: minmax(0, 1fr); }
  .events { order: 1; }
  .period { display: flex; flex-wrap: wrap; align-items: center; justify-content: space-between; margin-top: 0.375rem; }
}
