.meter { position: relative; display: block; height: 4px; border-radius: 2px; background: var(--grid); print-color-adjust: exact; }
.meter span { position: absolute; inset-block: 0; border-radius: inherit; background: var(--tone); }

@media (forced-colors: active) {
  .meter span { forced-color-adjust: none; background: CanvasText; }
}
