// All that's known about one billet, in a sheet at the side of the page.
import icons { Icon }
import locale
import time
import widgets/dialog
import ../bench
import ../drawing/layout { Layout }
import ../rules/assessment { Assessment }
import ../rules/billets { Billet }
import ../rules/fit { Aspect }
import ../rules/quantities { Quantity }
import ../rules/ranking
import ../rules/readings { Measure, plain }
import ../rules/seasoning
import ../rules/wood { Estimate, Target }
import ./billet_drawings { EndView, Plan }
import ./billet_form { edit_billet }
import ./doubts { Doubts }
import ./instrument_form { start_instrument_from }
import ./reasons
import ./ringing { RingButton }
import ./ties { TieControls }
import ./words

var opened: Text? = none

live shown = bench.stock.first_where(it => it.name == @opened)

pub fn open_billet(name: Str) { @opened = name }

// Another tab may remove or rename the billet. Its sheet mustn't open for the next to have its
// name.
task close_if_gone {
  run while @opened is not none and @shown is none

  @opened = none
}

// A billet's name, which opens its sheet.
pub view BilletLink(name: Str, ...button) {
  <button type="button" class="link name" on.click={open_billet(name)} ...>{name}</button>
}

pub view BilletSheet() {
  if @shown is some(billet) {
    found = bench.assess(billet)
    <dialog.Sheet
      side={:right}
      class="billet-sheet"
      aria-label={billet.name}
      on.close={@opened = none}
    >
      <Header billet={billet}/>
      <p class="history muted">{history(billet, bench.today)}</p>
      <p class="judged-for">"For {bench.instrument.name}"</p>
      <Outcome found={found}/>
      <TieControls
        found={found}
        on.start_instrument={
          @opened = none
          start_instrument_from(billet)
        }
      />
      if found.estimate is some(estimate) and bench.target is some(target) {
        <Figures estimate={estimate} target={target}/>
      }
      if billet.blank() is some(blank) {
        <Fit
          name={billet.name}
          layout={Layout { blank, outline: bench.request.outline, trim: bench.request.trim }}
        />
      }
      <Measured billet={billet}/>
    </dialog.Sheet>
  }
}

view Header(billet: Billet) {
  <header>
    <h2>{billet.name}</h2>
    <button
      on.click={
        @opened = none
        edit_billet(billet)
      }
    >
      "Edit"
    </button>
    <button
      class="ghost"
      disabled={bench.tie_of(billet.name) is not none}
      on.click={
        @opened = none
        bench.remove_billet(billet)
      }
    >
      "Remove"
    </button>
    <button class="ghost icon" aria-label="Close" autofocus on.click={@opened = none}>
      <Icon name={icons.x}/>
    </button>
  </header>
}

fn history(billet: Billet, today: time.Date) -> Text {
  var parts: List<Text> = [billet.origin, billet.form.label]
  if billet.cut_on is some(cut) {
    (when, hedge) = match cut {
      :on_day(day) => (locale.date(day), "")
      :in_year(year) => ("in {year}", "at least ")
    }

    parts.push("cut {when}")
    if cut.last_day() <= today {
      years = seasoning.full_years(cut.last_day(), today)
      parts.push("{hedge}{years.with_noun("full year", "full years")} seasoned")
    }
  }

  parts.filter(part => not part.is_empty()).join(" · ")
}

view Outcome(found: Assessment) {
  live finalists = bench.shortlist.finalists

  if @finalists.find_where(it => it.billet.name == found.billet.name) is some(at) {
    rivals = ranking.rival_names(@finalists, at)
    <p
      class="outcome alert"
      class.success={rivals.is_empty()}
      class.warning={not rivals.is_empty()}
    >
      "Number {at + 1} of {@finalists.size}. {words.call(rivals, most: 20)}."
    </p>
    if bench.match_names.has(found.billet.name) {
      <p class="match alert">
        "Matches {bench.favorite_name} in both density and stiffness, to within measuring error."
      </p>
    }
  } else {
    <p class="outcome alert">"Not on the shortlist. {reasons.why_left_out(found)}"</p>
  }
}

view Figures(estimate: Estimate, target: Target) {
  live own_weight = target.own_weight(bench.request.outline)

  <Doubts suspects={estimate.suspects} class="alert"/>
  <dl class="figures">
    <Comparison quantity={:weight} estimate={estimate} favorite={@own_weight}/>
    <Comparison quantity={:thickness} estimate={estimate} favorite={target.thickness}/>
    <Comparison quantity={:density} estimate={estimate} favorite={target.wood.density}/>
    <Comparison quantity={:stiffness} estimate={estimate} favorite={target.wood.stiffness}/>
  </dl>
  <p class="speed muted">
    "Percentages compare it with {bench.favorite_name}. Sound runs along its grain at about {words.speed(estimate.wood())}."
  </p>
}

view Comparison(quantity: Quantity, estimate: Estimate, favorite: F64) {
  range = estimate.range(quantity)

  <div>
    <dt>{quantity.label()}</dt>
    <dd><b>{quantity.number(range.best)}</b> " {quantity.unit()}"</dd>
    <dd class="muted">"{quantity.span(range)} · {words.change(range.best, favorite)}"</dd>
  </div>
}

table aspect_label(aspect: Aspect, is_joined: Bool) -> Str {
  :length | _     => "Length"
  :width  | true  => "Width of each half"
  :width  | false => "Width"
  :crown  | _     => "Height for the arch"
  :rim    | _     => "Height at the rim"
}

view Fit(name: Str, layout: Layout) {
  live clearances = fit.clearances(layout.blank, layout.outline, layout.trim)
  live lacking = @clearances.filter(it => not it.is_enough()).map(it => it.aspect)

  <h3>"After trimming"</h3>
  <Plan name={name} layout={layout} fits={not @lacking.any(it => it is :length | :width)}/>
  <EndView name={name} layout={layout} fits={not @lacking.any(it => it is :crown | :rim)}/>
  <dl class="facts clearances">
    for clearance in @clearances {
      <div class.danger={not clearance.is_enough()}>
        <dt>
          <Icon name={if clearance.is_enough() { icons.check } else { icons.x }}/>
          {aspect_label(clearance.aspect, layout.is_joined())}
        </dt>
        <dd>"has {reasons.remaining(clearance)} mm, needs {plain(clearance.needs)}"</dd>
      </div>
    }
  </dl>
}

view Measured(billet: Billet) {
  <h3>"As measured"</h3>
  <div class="measured">
    <ReadingList billet={billet} measures={billets.size_measures}/>
    <ReadingList billet={billet} measures={wood.strip_measures}/>
  </div>
  if billet.readings.get(:strip_pitch) is some(pitch) {
    <p class="hear"><RingButton pitch={F64(pitch)}/></p>
  }
}

view ReadingList(billet: Billet, measures: [Measure]) {
  <dl class="facts">
    for measure in measures {
      <div>
        <dt>{measure.label}</dt>
        match billet.readings.get(measure) {
          some(reading) => <dd>"{plain(reading)} {measure.unit}"</dd>
          none => <dd class="warning">"not measured"</dd>
        }
      </div>
    }
  </dl>
}
