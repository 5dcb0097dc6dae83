section.favorite-card { padding: 0.9rem 1rem }
header { display: flex; justify-content: space-between; align-items: start; gap: 0.5rem }
header hgroup { min-width: 0; gap: 0; overflow-wrap: anywhere }
header p, dt { font-size: 0.8rem; color: var(--muted-foreground) }
dl { display: grid; grid-template-columns: 1fr 1fr; gap: 0.4rem 0.75rem; margin: 0 }
dd { margin: 0; font-weight: 600; overflow-wrap: anywhere }
dd.range { font-size: 0.8rem; font-weight: 400; color: var(--muted-foreground) }
