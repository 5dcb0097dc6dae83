section.method { padding: 1.5rem }
ol { display: grid; gap: 1.25rem; margin: 0 0 1rem; padding-left: 1.5rem }
li::marker, h3 { margin: 0; font: 600 1.1rem var(--font-heading); color: var(--primary-text) }
.method p { max-width: 44rem; line-height: 1.55 }
.method li p { margin-top: 0.4rem }
.formula { width: fit-content; padding: 0.3rem 0.75rem; border-radius: var(--radius); background: var(--paper); font: italic 1.05rem var(--font-heading) }
