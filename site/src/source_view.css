.reading, .refusal, .missing-file { grid-column: 1 / -1; overflow-wrap: anywhere; }
.reading, .refusal { display: flex; flex-basis: 100%; gap: 0.625rem; margin-top: 0.375rem; padding: 0.625rem 0.75rem; border-radius: 0.5rem; font-size: 0.8125rem; }
.reading { align-items: center; background: var(--card); }
.refusal { align-items: start; background: var(--warning-soft); color: var(--warning); }
.refusal div { flex: 1; align-self: center; }
.bad-row { margin-top: 0.25rem; }

.missing-file { align-items: center; padding-block: 4rem; text-align: center; }
.missing-file p { max-width: 34rem; color: var(--muted-foreground); }
