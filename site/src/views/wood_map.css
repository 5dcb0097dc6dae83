.map { display: grid; font-size: 0.78rem; color: var(--muted-foreground) }
.title.last { text-align: end }
.field { position: relative; isolation: isolate; height: max(20rem, 320px); margin: 0.75rem 0.75rem 1.6rem 2rem }
.field > * { position: absolute }
svg { inset: 0; width: 100%; height: 100%; overflow: hidden }
line, polyline, rect { fill: none; vector-effect: non-scaling-stroke }
.lighter { fill: var(--spruce); opacity: 0.25 }
.rule { stroke: var(--border) }
.same-weight { stroke: var(--primary-text); stroke-width: 2; stroke-dasharray: 6 4 }
.error { stroke: var(--muted-foreground); stroke-width: 1.25 }
.span { stroke: var(--muted-foreground); stroke-opacity: 0.45 }
.own .error { stroke: var(--primary-text); stroke-width: 2.5 }
.own .span { fill: var(--primary-text); fill-opacity: 0.08; stroke: var(--primary-text); stroke-opacity: 1 }
.band-edge { stroke: var(--primary-text); stroke-width: 1.5; stroke-dasharray: 1.5 4 }
.across { top: 100%; width: 100%; translate: 0 0.3rem }
.y { right: 100%; translate: -0.5rem 50% }
.side { font: italic 1rem var(--font-heading) }
.top { top: 0.4rem; left: 0.6rem }
.bottom { right: 0.6rem; bottom: 0.4rem }

/* drawing/labels.stet goes by the sizes from here on, and by the field's height. */
.point {
  z-index: 3;
  display: grid;
  place-items: center;
  width: 22px;
  height: 22px;
  min-height: 0;
  padding: 0;
  translate: -50% 50%;
  border-radius: 50%;
  background: var(--foreground);
  color: var(--card);
  font-size: 0.75rem;
  font-weight: 600;
}

.point:hover { background: var(--primary-text) }
.point.minor { z-index: 0; width: 9px; height: 9px; opacity: 0.45 }

/* A number that's off its point is hollow, so that it isn't taken for the point. */
.point.moved { border: 1px solid var(--foreground); background: var(--card); color: var(--foreground) }
.point.moved:hover { border-color: var(--primary-text); color: var(--primary-text) }
.leader { z-index: 1; stroke: var(--foreground); pointer-events: none }
.dot { z-index: 2; width: 7px; height: 7px; translate: -50% 50%; border-radius: 50%; background: var(--foreground); box-shadow: 0 0 0 1px var(--card); cursor: pointer }

/* The favorite is a ring, so that it still shows when a finalist lies on top of it. */
.favorite-ring { width: 32px; height: 32px; translate: -50% 50%; border: 2.5px solid var(--primary-text); border-radius: 50%; pointer-events: none }
.favorite-name { z-index: 3; padding-inline: 4px; border-radius: 4px; overflow: hidden; text-overflow: ellipsis; white-space: nowrap; font-size: 0.85rem; line-height: 20px; color: var(--primary-text); background: color-mix(in srgb, var(--card) 80%, transparent); pointer-events: none }
