// The finalists by density and stiffness, around the favorite's wood.
import ../bench
import ../drawing/axis { Axis }
import ../drawing/labels { Spot }
import ../rules/quantities { Quantity }
import ../rules/ranking { Finalist }
import ../rules/wood { Estimate, Wood }
import ./billet_sheet { open_billet }
import ./scale { Scale }

// Later finalists are plain dots, so that a large stock can still be read.
pub const most_labeled = 12

// The map is no narrower than this. Its share of the window is least just after the controls move
// to its side. Measuring it would keep every page test out of the simulated browser.
fn least_width() -> F64 { 0.45 * F64(Window.size().0) }

var map_width = least_width()

task follow_the_window {
  loop {
    await Window.wait_for(["resize"])
    @map_width = least_width()
  }
}

pub view WoodMap(finalists: List<Finalist>, favorite: Wood) {
  live estimates = finalists.map(it => it.estimate) + [bench.offcut_estimate].filter_map(it => it)
  live across = axis.covering(
    @estimates.flat_map(it => [it.density.low, it.density.high]) + [favorite.density],
    7,
  )
  live up = axis.covering(
    @estimates.flat_map(it => [it.stiffness.low, it.stiffness.high]) + [favorite.stiffness],
    8,
  )
  live points = finalists.map(it => spot_of(it.estimate.wood(), @across, @up))
  live ring = spot_of(favorite, @across, @up)
  live name_width = labels.width_for(bench.favorite_name)
  live placed =
    labels.arrange(@points[..min(@points.size, most_labeled)], @ring, @name_width, @map_width)

  <div class="map">
    <span class="title">{Quantity.stiffness.heading()}</span>
    <div class="field">
      <svg viewBox="0 0 100 100" preserveAspectRatio="none" aria-hidden="true">
        curve = same_weight_curve(favorite, @across, @up)
        <polygon class="lighter" points="{curve} 100,-1 0,-1"/>
        for i, tick in @across.ticks() key i {
          <line class="rule" x1={@across.percent(tick)} x2={@across.percent(tick)} y1="0" y2="100"/>
        }
        for i, tick in @up.ticks() key i {
          <line
            class="rule"
            x1="0"
            x2="100"
            y1={100.0 - @up.percent(tick)}
            y2={100.0 - @up.percent(tick)}
          />
        }
        <polyline class="same-weight" points={curve}/>
        for at, finalist in finalists key finalist.billet.name {
          // A bare dot beside the favorite would seem to rule out a match.
          if at < most_labeled or bench.match_names.has(finalist.billet.name) {
            <Cross estimate={finalist.estimate} across={@across} up={@up}/>
          }
        }
        if bench.offcut_estimate is some(own) { <Offcut own={own} across={@across} up={@up}/> }
      </svg>
      <Scale class="across" axis={@across}/>
      for i, tick in @up.ticks() key i {
        <span class="y" style.bottom="{@up.percent(tick)}%">{@up.label(tick)}</span>
      }
      <span class="side top">"Lighter tops"</span>
      <span class="side bottom">"Heavier tops"</span>
      for at, finalist in finalists key finalist.billet.name {
        <Point
          place={at + 1}
          finalist={finalist}
          spot={@points[at]}
          label_spot={@placed.numbers.get(at) else @points[at]}
        />
      }
      <span class="favorite-ring" style.left="{@ring.x}%" style.bottom="{@ring.y}%"></span>
      <Leader from={labels.ring_edge(@ring, @placed.name)} to={@placed.name}/>
      <b
        class="favorite-name"
        style.left="{@placed.name.x}%"
        style.bottom="{@placed.name.y}%"
        style.translate="{-@placed.name.x}% 50%"
        style.max-width="{@name_width}px"
      >
        {bench.favorite_name}
      </b>
    </div>
    <span class="title last">{Quantity.density.heading()}</span>
  </div>
}

fn spot_of(wood: Wood, across: Axis, up: Axis) -> Spot {
  Spot { x: across.percent(wood.density), y: up.percent(wood.stiffness) }
}

// Two woods make tops of the same weight when stiffness goes with the cube of density.
fn same_weight_curve(favorite: Wood, across: Axis, up: Axis) -> Text {
  List
    .filled_by(51, i => {
      x = F64(i) * 2.0
      stiffness = favorite.stiffness * (across.value_at(x) / favorite.density).powi(3)
      "{x},{(100.0 - up.percent(stiffness)).clamp(-1000.0, 1000.0).to_fixed(2)}"
    })
    .join(" ")
}

// The favorite's own ranges, and the two edges of her band on the weight plot. No wood makes a
// top of no weight, so a band that reaches down to 0 has only one edge.
view Offcut(own: Estimate, across: Axis, up: Axis) {
  <g class="own">
    for i, weight in [own.weight.low, own.weight.high].filter(it => it > 0.0) key i {
      edge = Wood { ..own.wood(), density: own.density.best * weight / own.weight.best }
      <polyline class="band-edge" points={same_weight_curve(edge, across, up)}/>
    }
    <Cross estimate={own} across={across} up={up}/>
  </g>
}

view Cross(estimate: Estimate, across: Axis, up: Axis) {
  (density, stiffness) = (estimate.density, estimate.stiffness)
  (x, y) = (across.percent(density.best), 100.0 - up.percent(stiffness.best))

  // A match's bars can miss the favorite's, but the boxes that they span always meet.
  if bench.offcut_estimate is not none {
    <rect
      class="span"
      x={across.percent(density.low)}
      y={100.0 - up.percent(stiffness.high)}
      width={across.percent(density.high) - across.percent(density.low)}
      height={up.percent(stiffness.high) - up.percent(stiffness.low)}
    />
  }

  <line
    class="error"
    x1={across.percent(density.low)}
    x2={across.percent(density.high)}
    y1={y}
    y2={y}
  />
  <line
    class="error"
    x1={x}
    x2={x}
    y1={100.0 - up.percent(stiffness.low)}
    y2={100.0 - up.percent(stiffness.high)}
  />
}

// A number that has no room on its point leaves a dot there.
view Point(place: Int, finalist: Finalist, spot: Spot, label_spot: Spot) {
  density = Quantity.density.with_unit(finalist.estimate.density.best)
  stiffness = Quantity.stiffness.with_unit(finalist.estimate.stiffness.best)
  label = "{finalist.billet.name}: {density}, {stiffness}"

  if label_spot != spot {
    <Leader from={spot} to={label_spot}/>
    <span
      class="dot"
      role="presentation"
      data-tip={label}
      style.left="{spot.x}%"
      style.bottom="{spot.y}%"
      on.click={open_billet(finalist.billet.name)}
    ></span>
  }

  <button
    class="plain point"
    class.minor={place > most_labeled}
    class.moved={label_spot != spot}
    tabindex="-1"
    aria-label={label}
    data-tip={label}
    style.left="{label_spot.x}%"
    style.bottom="{label_spot.y}%"
    on.click={open_billet(finalist.billet.name)}
  >
    if place <= most_labeled { "{place}" }
  </button>
}

view Leader(from: Spot, to: Spot) {
  <svg class="leader" viewBox="0 0 100 100" preserveAspectRatio="none" aria-hidden="true">
    <line x1={from.x} y1={100.0 - from.y} x2={to.x} y2={100.0 - to.y}/>
  </svg>
}
