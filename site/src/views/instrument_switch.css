.instrument-switch { display: flex; align-items: end; gap: 0.5rem; padding-bottom: 0.75rem; background: var(--paper) }
label { flex: 1; min-width: 0; gap: 0.2rem; font-size: 0.8rem; font-weight: 400; color: var(--muted-foreground) }
select { width: 100%; font: 600 1.1rem var(--font-heading); color: var(--foreground); text-overflow: ellipsis }
@media screen { .instrument-switch { position: sticky; top: -4px; z-index: 3 } }
@media (width < 56rem) { .instrument-switch { margin-block: -0.5rem; padding-block: 0.5rem } }
@media print { button { display: none } }
