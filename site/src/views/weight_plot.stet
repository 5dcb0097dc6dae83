// The finalists in order, each with a bar for the weights that its top could really have.
import ../bench
import ../drawing/axis { Axis }
import ../rules/quantities { Quantity }
import ../rules/ranges { Range }
import ../rules/ranking { Finalist }
import ../rules/wood { Estimate }
import ./billet_sheet { BilletLink }
import ./doubts { Doubts }
import ./scale { Scale }
import ./words

const rows_at_first = 12

pub view WeightPlot(finalists: List<Finalist>, favorite_weight: F64) {
  var shows_all = false
  var pointed_at: Size = 0

  live shown = if @shows_all { finalists.size } else { min(finalists.size, rows_at_first) }
  live weights = finalists[..@shown].map(it => it.estimate.weight)
  live own = bench.offcut_estimate?.weight
  live own_ends = [@own?.low else favorite_weight, @own?.high else favorite_weight]
  live scale = axis.covering(@weights.flat_map(it => [it.low, it.high]) + @own_ends, 8)

  <div class="plot">
    <div class="line heading" aria-hidden="true">
      <span class="who">"Billet"</span>
      <span class="track">
        <Flag percent={@scale.percent(favorite_weight)}>
          grams = Quantity.weight.with_unit(favorite_weight)
          <span class="name" style.max-width="calc(100cqw - {grams.size}ch)">
            {bench.favorite_name}
          </span>
          " "
          <span>{grams}</span>
        </Flag>
      </span>
      <span class="figure">"Weight"</span>
      <span class="figure">"Thickness"</span>
    </div>
    if @own is some(range) {
      <div class="line own-heading" aria-hidden="true">
        <span class="track">
          <Stretch class="own-band" scale={@scale} range={range}/>
          <Flag percent={@scale.percent(favorite_weight)}>
            "Its strip: {Quantity.weight.span_with_unit(range)}"
          </Flag>
        </span>
      </div>
    }
    <ol aria-label="Finalists, lightest first" on.pointerleave={@pointed_at = 0}>
      for at, finalist in finalists[..@shown] key finalist.billet.name {
        rivals = ranking.rival_names(finalists, at)
        <li
          class="line finalist"
          class.too-close={not rivals.is_empty()}
          on.pointerenter={@pointed_at = at}
          on.focusin={@pointed_at = at}
        >
          <Who place={at + 1} finalist={finalist} rivals={rivals}/>
          <Track
            scale={@scale}
            weight={finalist.estimate.weight}
            band={@weights.get(@pointed_at)}
            favorite_weight={favorite_weight}
            own={@own}
          />
          <RowFigure quantity={:weight} estimate={finalist.estimate}/>
          <RowFigure quantity={:thickness} estimate={finalist.estimate}/>
        </li>
      }
    </ol>
    <div class="line ticks" aria-hidden="true">
      <Scale class="track" axis={@scale}/>
      <span class="unit">"grams"</span>
    </div>
    if @own is some(range) and bench.target?.weight_shift() is some(shift) {
      <p class="own-note">
        "The dotted band, {Quantity.weight.span_with_unit(range)}, is the range that the strip of {bench.favorite_name} would get as a billet. That strip's error could move every weight by up to {shift.to_fixed(1)}%. It moves them all by the same share, so it never makes a close call."
      </p>
    }
    if finalists.size > rows_at_first {
      <button class="small" on.click={@shows_all = not @shows_all}>
        if @shows_all {
          "Show only the first {rows_at_first}"
        } else {
          "Show all {finalists.size.with_commas()} finalists"
        }
      </button>
    }
  </div>
}

// A label that's centered on a place along its track, but goes no further than the track's ends.
view Flag(percent: F64, children: view()) {
  <span class="flag" style.translate="clamp(0px, {percent}cqw - 50%, 100cqw - 100%)">
    children()
  </span>
}

view Who(place: Int, finalist: Finalist, rivals: List<Text>) {
  <div class="who">
    <span class="place">"{place}"</span>
    <div>
      <BilletLink name={finalist.billet.name} class="whole-row"/>
      " "
      <span class="muted">{finalist.billet.origin}</span>
      " "
      if bench.set_aside_name == finalist.billet.name {
        <span class="badge success aside">"Set aside"</span>
        " "
      }
      if bench.match_names.has(finalist.billet.name) {
        <span class="badge primary match">"Matches the favorite"</span>
      }
      <small class="call">{words.call(rivals, most: 2)}</small>
      <Doubts suspects={finalist.estimate.suspects} is_brief/>
    </div>
  </div>
}

// `band` is the range of the row that's pointed at. It runs through every row, to show the
// overlaps. `own` is the range of the favorite's strip.
view Track(scale: Axis, weight: Range, band: Range?, favorite_weight: F64, own: Range?) {
  <div class="track" aria-hidden="true">
    for i, tick in scale.ticks() key i { <i class="rule" style.left="{scale.percent(tick)}%"></i> }
    if band is some(range) { <Stretch class="band" scale={scale} range={range}/> }
    if own is some(range) { <Stretch class="own-band" scale={scale} range={range}/> }
    <i class="favorite" style.left="{scale.percent(favorite_weight)}%"></i>
    <Stretch class="bar" scale={scale} range={weight}/>
    <i class="dot" style.left="{scale.percent(weight.best)}%"></i>
  </div>
}

view Stretch(scale: Axis, range: Range, ...i) {
  <i
    style.left="{scale.percent(range.low)}%"
    style.right="{100.0 - scale.percent(range.high)}%"
    ...
  ></i>
}

view RowFigure(quantity: Quantity, estimate: Estimate) {
  range = estimate.range(quantity)

  <div class="figure {quantity.name}">
    <b>{quantity.with_unit(range.best)}</b>
    <small>{quantity.span(range)}</small>
  </div>
}
