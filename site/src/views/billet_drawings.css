svg { display: block; width: 100%; height: auto; max-height: 19rem }
rect, line, path, polygon { vector-effect: non-scaling-stroke }
.wood { fill: var(--spruce); stroke: var(--spruce-dark) }
.ring { stroke: var(--spruce-dark); stroke-width: 0.8; opacity: 0.55 }
.joint { stroke: #6b4a1e; opacity: 0.45 }
.trimmed, .profile { fill: none; stroke: #6b4a1e; stroke-dasharray: 4 3 }
.plate { fill: #b4500f; fill-opacity: 0.68; stroke: #4a1d06; stroke-width: 1.5; stroke-linejoin: round }
.hole { fill: #2b1204 }
.misfit .plate { fill: #d11a2a; fill-opacity: 0.14; stroke: #d11a2a }
.misfit .profile { stroke: #d11a2a }
.misfit .hole { opacity: 0.3 }
.profile-key { margin-block: 0.4rem 0.75rem; font-size: 0.8rem; color: var(--muted-foreground) }
.profile-key::before { content: ""; display: inline-block; width: 1.6rem; margin-inline-end: 0.4rem; vertical-align: middle; border-top: 1.5px dashed }
.profile-key.misfit::before { border-color: #d11a2a }
