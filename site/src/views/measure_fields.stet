// The fields for a group of measurements, which the billet's and the favorite's forms share.
import ../rules/quantities { Quantity }
import ../rules/readings { Measure, Typed }
import ../rules/wood
import ./doubts { InlineDoubts }
import ./ringing { RingButton }
import ./words

// Mistakes are only pointed out once `is_checked`, so that nobody is scolded halfway through a
// number.
pub view MeasureFields(measures: [Measure], edit typed: Typed, is_checked: Bool) {
  <div class="fields">
    for measure in measures {
      mistake = if is_checked { readings.mistake_in(@typed, measure) } else { none }
      <label>
        {measure.label}
        <span class="input">
          <input
            id="field-{measure.name}"
            inputmode="decimal"
            autocomplete="off"
            aria-label={measure.label}
            aria-invalid={mistake is not none}
            value={@typed.get(measure) else ""}
            on.input={@typed[measure] = value}
          />
          <span>{measure.unit}</span>
        </span>
        if mistake is some(found) { <small class="danger" role="alert">{found.advice}</small> }
      </label>
    }
  </div>
}

pub fn focus_first_mistake(typed: Typed, measures: [Measure]) {
  measure = measures.first_where(it => readings.mistake_in(typed, it) is not none) else return
  Window.focus("field-{measure.name}")
}

// What the strip says so far, so that a slip of the pen shows while the strip is still in hand.
pub view StripPreview(typed: Typed) {
  <div class="preview">
    if strip_in(typed) is some(strip) {
      found = strip.wood()
      <p>
        <b>
          "{Quantity.density.with_unit(found.density)} · {Quantity.stiffness.with_unit(found.stiffness)} · {words.speed(found)}"
        </b>
        <InlineDoubts suspects={found.suspects_as(:strip)}/>
      </p>
      <RingButton pitch={strip.pitch}/>
    } else {
      <p class="muted">"Density and stiffness show here once all five are in."</p>
    }
  </div>
}

fn strip_in(typed: Typed) -> wood.Strip? {
  wood.strip_of(readings.read_all(typed, wood.strip_measures) catch _ { return none })
}
