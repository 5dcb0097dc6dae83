.plot { container-type: inline-size; overflow-wrap: anywhere; font-variant-numeric: tabular-nums }
ol { margin: 0; padding: 0; list-style: none; border-block: 1px solid var(--border) }

.line {
  position: relative;
  display: grid;
  grid-template-columns: 19rem 1fr 5.2rem 5.2rem;
  align-items: center;
  margin: 0;
  padding-inline: 0.5rem;
}

.heading, .ticks { min-height: 1.9rem; font-size: 0.78rem; color: var(--muted-foreground) }
.finalist + .finalist { border-top: 1px solid color-mix(in srgb, var(--border) 55%, transparent) }
.finalist { --tone: var(--clear); break-inside: avoid }
.finalist:hover { background: color-mix(in srgb, var(--spruce) 18%, transparent) }
.finalist.too-close { --tone: var(--close) }

.who { display: flex; gap: 0.7rem; align-items: center; min-width: 0; overflow-wrap: anywhere }
.finalist .who { padding-block: 0.4rem; line-height: 1.3 }
.place { flex: none; min-width: 1.4rem; font: 1.25rem var(--font-heading); text-align: center; color: var(--muted-foreground) }
.who .muted { font-size: 0.85rem }
.who .badge { white-space: normal }
.call { display: block; font-size: 0.78rem; color: var(--tone) }
.whole-row::after { content: ""; position: absolute; inset: 0; z-index: 1 }

.figure { text-align: end; line-height: 1.3; overflow-wrap: anywhere }
.figure b { font-weight: 600 }
.thickness b { font-weight: 400 }
.figure small { display: block; font-size: 0.75rem; color: var(--muted-foreground) }

.track { position: relative; grid-column: 2; align-self: stretch; margin-inline: 1rem }
.track > * { position: absolute }
.rule, .band, .own-band, .favorite { inset-block: -1px 0 }
.rule { border-left: 1px solid color-mix(in srgb, var(--border) 60%, transparent) }
.band { background: color-mix(in srgb, var(--spruce-dark) 20%, transparent) }
.favorite { border-left: 2px dashed var(--primary-text); translate: -1px }

/* Dots between two rules, in the favorite's color, where a close call has a tint or stripes. */
.own-band {
  border-inline: 1px solid var(--primary-text);
  background: radial-gradient(color-mix(in srgb, var(--primary-text) 55%, transparent) 0.9px, transparent 1.2px) center / 6px 6px;
}
.own-heading { font-size: 0.78rem }
.own-heading .own-band { top: auto; height: 0.4rem; border-top: 1px solid var(--primary-text) }
.own-heading .flag { padding-block: 0 0.5rem; font-weight: 400 }
.plot .own-note { margin-top: 0.5rem; font-size: 0.85rem; color: var(--muted-foreground) }

.bar { top: 50%; height: 12px; translate: 0 -50%; border-radius: 2px; background: var(--tone) }
.too-close .bar {
  background: repeating-linear-gradient(135deg, var(--tone) 0 2px, color-mix(in srgb, var(--tone) 25%, var(--card)) 2px 5px);
  box-shadow: inset 0 0 0 1px var(--tone);
}
.dot { top: 50%; width: 10px; height: 10px; translate: -50% -50%; border-radius: 50%; background: var(--foreground); outline: 2px solid var(--card) }

/* A flag is placed in shares of its track's width. Its name gives way, so that its weight is whole. */
.track:has(> .flag) { container-type: inline-size; align-self: center }
.track > .flag { position: static }
.flag { display: block; width: fit-content; max-width: 100%; padding-block: 0.25rem; font-weight: 600; color: var(--primary-text) }
.flag > * { display: inline-block; vertical-align: top }
.flag .name { overflow: hidden; text-overflow: ellipsis; white-space: nowrap }

.ticks { padding-top: 0.35rem }
.unit { grid-area: 2 / 2; text-align: center }
.plot > button { margin-top: 0.5rem }

/* With little room, each bar gets a line of its own. */
@container (width < 42rem) {
  .line { grid-template-columns: 1fr 4.4rem 4.8rem; padding-inline: 0 }
  .track { grid-row: 2; grid-column: 1 / -1; min-height: 1.7rem }
  .heading, .ticks { min-height: 0 }
  .unit { grid-row: 3; grid-column: 1 / -1 }
}
