.billet-sheet { width: min(36rem, 100vw); max-width: 100vw }
header { display: flex; justify-content: space-between; align-items: start; gap: 0.5rem }
h2 { flex: 1; min-width: 0; margin: 0; font-size: 1.7rem; overflow-wrap: anywhere }
.history { margin-top: 0.25rem; overflow-wrap: anywhere }
.judged-for { margin-bottom: 0.4rem; font: 600 1.1rem var(--font-heading); overflow-wrap: anywhere }
.judged-for + .outcome { margin-top: 0 }
h3 { font: 600 1.1rem var(--font-heading) }
dl, dd { margin: 0 }
.name { font-weight: 600; text-align: start; white-space: normal; overflow-wrap: anywhere }

.figures { display: grid; grid-template-columns: repeat(auto-fit, minmax(7.5rem, 1fr)); gap: 0.75rem 0.5rem; overflow-wrap: anywhere }
.figures dt, .figures .muted, .speed { font-size: 0.8rem; color: var(--muted-foreground) }
.figures b { font: 600 1.6rem var(--font-heading) }

.speed { margin-top: 0.75rem }

.hear { margin-top: 0.5rem; text-align: end }
.facts { display: block }
.facts div { display: flex; justify-content: space-between; gap: 1rem; padding-block: 0.3rem; border-bottom: 1px solid var(--border) }
.facts dt { display: flex; align-items: center; gap: 0.4rem; color: inherit }
.measured { display: grid; grid-template-columns: repeat(auto-fit, minmax(13rem, 1fr)); gap: 0 2rem }
.match { font-weight: 600; overflow-wrap: anywhere }
