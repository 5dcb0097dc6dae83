.groups { display: grid; grid-template-columns: repeat(auto-fit, minmax(14rem, 1fr)); gap: 1rem 1.75rem }
h3 { margin: 0; padding-bottom: 0.4rem; border-bottom: 1px solid var(--border); font: 600 0.9rem var(--font-sans) }
ul { margin: 0; padding: 0; list-style: none }
@media screen { ul { max-height: 26rem; overflow-y: auto } }
li { margin: 0.6rem 0 0; overflow-wrap: anywhere }
p { margin: 0; font-size: 0.85rem; color: var(--muted-foreground) }
