section, details { margin: 0; padding: 0.9rem 0 0; border: 0; border-top: 1px solid var(--border) }
section { display: grid; gap: 0.6rem }
summary { min-height: 0; padding: 0; font: 600 1.05rem var(--font-heading) }
details > .pairs { margin-block: 0.6rem }
details > small { display: block; color: var(--muted-foreground) }
h2 { display: flex; justify-content: space-between; align-items: baseline; margin: 0; font-size: 1.05rem }
output { font: 0.9rem var(--font-sans) }
.segmented { display: flex; width: 100% }
.segmented button { flex: 1; padding-inline: 0.3rem; white-space: nowrap }
.pairs { display: grid; grid-template-columns: 1fr 1fr; gap: 0.6rem; align-items: start }
input[type="range"] { width: 100% }
