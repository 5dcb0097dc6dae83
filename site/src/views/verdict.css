section.verdict { display: flex; flex-wrap: wrap; align-items: center; gap: 1rem 2rem }
.answers { flex: 3 1 20rem; display: grid; gap: 0.8rem; min-width: 0; overflow-wrap: anywhere }
.alike { padding-top: 0.8rem; border-top: 1px solid var(--border) }
.verdict h2 { font: 600 0.75rem var(--font-sans); letter-spacing: 0.07em; text-transform: uppercase; color: var(--primary-text) }
.names { display: flex; flex-wrap: wrap; align-items: center; gap: 0 0.75rem }
strong { font: 600 1.9rem / 1.3 var(--font-heading) }
.alike strong { font-size: 1.4rem }
.why, figcaption { color: var(--muted-foreground) }
figure { flex: 1 1 17rem; margin: 0 }
figcaption { margin-top: 0.2rem; font-size: 0.78rem; text-align: center; overflow-wrap: anywhere }
