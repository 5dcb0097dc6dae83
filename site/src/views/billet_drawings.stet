// A billet drawn to scale with the top laid out on it, from above and from the end.
import ../drawing/layout { Layout, points }

// One side of a violin that's 356 by 208 mm, which is stretched to the outline that's asked for.
const side: Literal = "M0 0 C0 14 1 24 5 34 C16 64 38 84 67 84 C86 84 97 76 107 73.5 C113 72 118 74 122 78 L127 74 C123 69 124 62 132 58.5 C140 55 150 54 160 55 C172 56 186 60 192 68 C197 75 197 82 194 88 L201 92 C206 86 214 84 224 87 C242 93 256 104 283 104 C320 104 346 70 353 34 C355 22 356 12 356 0"
const sound_hole: Literal = "M164 23 C156 22 155 31 164 34 C176 37 186 37 198 39 C212 41 227 44 233 51 C239 59 234 67 227 65 C234 63 235 55 227 52 C217 48 208 47 197 45 C186 43 172 40 163 36 C152 31 156 20 164 23 Z"

pub view Plan(name: Str, layout: Layout, fits: Bool) {
  live length = F64(layout.blank.length)
  live top_length = F64(layout.outline.length)
  live span = max(@length, @top_length) + 8.0

  (near, far) = layout.edges()
  (first, last) = layout.reach()
  (ends, edges) = (F64(layout.trim.ends), F64(layout.trim.edges))

  <svg
    class="plan"
    class.misfit={not fits}
    viewBox="{-@span / 2.0} {first - 4.0} {@span} {last - first + 8.0}"
    role="img"
    aria-label="The outline laid on {name}"
  >
    <rect class="wood" x={-@length / 2.0} y={near} width={@length} height={far - near} rx="2"/>
    for i, place in layout.rings(name) key i {
      <line class="ring" x1={-@length / 2.0} x2={@length / 2.0} y1={place} y2={place}/>
    }
    <rect
      class="trimmed"
      x={ends - @length / 2.0}
      y={near + edges}
      width={max(@length - 2.0 * ends, 0.0)}
      height={max(far - near - 2.0 * edges, 0.0)}
    />
    <g
      class="top"
      transform="scale({@top_length / 356.0} {F64(layout.outline.width) / 208.0}) translate(-178 0)"
    >
      <Side/>
      <g transform="scale(1 -1)"><Side/></g>
    </g>
    if layout.is_joined() {
      <line class="joint" x1={-@length / 2.0} x2={@length / 2.0} y1="0" y2="0"/>
    }
  </svg>
}

view Side() {
  <path class="plate" d={side}/>
  <g class="hole">
    <path d={sound_hole}/>
    <circle cx="165" cy="25" r="3.3"/>
    <circle cx="225" cy="61" r="4.8"/>
  </g>
}

pub view EndView(name: Str, layout: Layout, fits: Bool) {
  live height = (layout.end_grain() + layout.profile()).map(corner => corner.1).max() else 0.0

  (first, last) = layout.reach()

  <svg
    class="end-view"
    class.misfit={not fits}
    viewBox="{first - 2.0} {-@height - 2.0} {last - first + 4.0} {@height + 4.0}"
    role="img"
    aria-label="The arch inside the end of {name}"
  >
    <polygon class="wood" points={points(layout.end_grain())}/>
    <polygon class="plate" points={points(layout.plate())}/>
    <polygon class="profile" points={points(layout.profile())}/>
  </svg>
  <p class="profile-key" class.misfit={not fits}>
    <b>"Dashed line: the room that the arch needs."</b>
    " It's this that has to fit inside the wood. The solid arch is only an example."
  </p>
}
