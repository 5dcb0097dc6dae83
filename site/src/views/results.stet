// The shortlist's screen, from the verdict down to the billets that were left out.
import ../bench
import ../rules/wood { Target }
import ./billet_form { add_billet }
import ./billet_sheet { BilletLink }
import ./favorite { CoarseTools, StillNeeded, edit_favorite }
import ./left_out { LeftOut }
import ./reasons
import ./verdict { Verdict }
import ./weight_plot { WeightPlot }
import ./wood_map { WoodMap, most_labeled }

pub view Results() {
  <Chosen/>
  <FirstSteps/>
  if bench.target is some(target)
      and bench.favorite_weight is some(weight)
      and not bench.stock.is_empty() {
    <SizeCaution length={target.length}/>
    <Finalists target={target} favorite_weight={weight}/>
  }

  if not bench.shortlist.left_out.is_empty() {
    <section class="panel"><h2>"Left out"</h2> <LeftOut/></section>
  }
}

view Chosen() {
  found = bench.assess_set_aside(bench.instrument_id) else return
  is_listed = found.standing() == :listed

  <p class="alert chosen" class.success={is_listed} class.warning={not is_listed}>
    <span>
      <BilletLink name={found.billet.name}/>
      " is set aside for {bench.instrument.name}."
      if not is_listed { " {reasons.lapsed(found)}" }
    </span>
  </p>
}

view FirstSteps() {
  if bench.target is none {
    <section class="panel start">
      <h2>"Describe your favorite instrument"</h2>
      <p>"Nothing can be ranked until there's a top to match, and the page won't guess at one."</p>
      // On a phone, the favorite's card is folded away.
      if not bench.favorite.readings.is_empty() { <StillNeeded/> }
      <CoarseTools/>
      <button on.click={edit_favorite()}>"Describe the favorite"</button>
    </section>
  }

  if bench.stock.is_empty() {
    <section class="panel start">
      <h2>"Enter your billets"</h2>
      <p>
        "Each needs its size, its cutting date or year, and the size, weight and pitch of a test strip. If they're in a spreadsheet, import it under Stock."
      </p>
      <button on.click={add_billet()}>"Add the first billet"</button>
    </section>
  }
}

view SizeCaution(length: F64) {
  if (F64(bench.request.outline.length) / length - 1.0).abs() > 0.05 {
    <p class="alert warning size-caution">
      "The favorite's top is {length.to_fixed(0)} mm long. Weights are scaled to your outline, but another size may want another stiffness."
    </p>
  }
}

view Finalists(target: Target, favorite_weight: F64) {
  live finalists = bench.shortlist.finalists

  if @finalists.is_empty() {
    <section class="panel start">
      <h2>"Nothing qualifies"</h2>
      <p>"No billet is on the shortlist for this outline and seasoning. The reasons are below."</p>
    </section>
    return
  }

  <Verdict finalists={@finalists} target={target} favorite_weight={favorite_weight}/>
  <section class="panel">
    <hgroup>
      <h2>
        "{@finalists.size.with_noun("finalist", "finalists")} of {bench.stock.size.with_commas()}"
      </h2>
      <p>
        "What each top would weigh, once thinned to the stiffness of {bench.favorite_name}. A bar covers the measuring error."
      </p>
    </hgroup>
    <WeightPlot finalists={@finalists} favorite_weight={favorite_weight}/>
  </section>
  <section class="panel">
    <hgroup>
      <h2>"The wood itself"</h2>
      <p>
        "Each finalist by its place, with its measuring error. Any wood on the dashed line would match the weight of {bench.favorite_name}."
        if bench.offcut_estimate is not none {
          " The dotted lines are the edges of its band. A match's box always meets the favorite's, but that alone doesn't make a match."
        }
        if @finalists.size > most_labeled {
          " Those past the first {most_labeled} are only dots."
          if @finalists[most_labeled..].any(it => bench.match_names.has(it.billet.name)) {
            " A match among them keeps its bars."
          }
        }
      </p>
    </hgroup>
    <WoodMap finalists={@finalists} favorite={target.wood}/>
  </section>
}
