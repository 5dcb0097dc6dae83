// The controls for what's being made, how old its wood must be, and how good the tools are.
import widgets/toasts
import ../bench
import ../rules/instruments { Pattern }
import ../rules/readings { Allowance, Reading, plain }
import ../rules/seasoning { Years }

pub view RequestPanel() {
  // A figure that's half typed for one instrument mustn't be entered for the next.
  <OutlineControls key={bench.instrument_id}/>
  <SeasoningControl key={bench.instrument_id}/>
  <TrimControls/>
  <ToolControls/>
}

view OutlineControls() {
  live outline = bench.request.outline

  <section>
    <h2>"Outline"</h2>
    <div class="segmented" role="group" aria-label="Usual outlines">
      for pattern in Pattern.all {
        <button
          aria-pressed={pattern.outline == @outline}
          on.click={bench.change_request(it => it.outline = pattern.outline)}
        >
          {pattern.label}
        </button>
      }
    </div>
    <div class="pairs">
      <PositiveField
        label="Body length"
        current={@outline.length}
        on.set={bench.change_request(it => it.outline.length = value)}
      />
      <PositiveField
        label="Lower bout"
        current={@outline.width}
        on.set={bench.change_request(it => it.outline.width = value)}
      />
      <PositiveField
        label="Arch height"
        current={@outline.arch}
        on.set={bench.change_request(it => it.outline.arch = value)}
      />
      <PositiveField
        label="Rim thickness"
        current={@outline.rim}
        on.set={bench.change_request(it => it.outline.rim = value)}
      />
    </div>
  </section>
}

view SeasoningControl() {
  fn set_years(number: Int) {
    years = Years.of(number) else return
    bench.change_request(it => it.years = years)
  }

  <section>
    <h2>
      "Seasoning " <output>"at least {bench.request.years.with_noun("year", "years")}"</output>
    </h2>
    <input
      type="range"
      aria-label="Years of seasoning"
      min="0"
      max={seasoning.most_years}
      value={Int(bench.request.years)}
      on.input={set_years(value)}
    />
  </section>
}

view TrimControls() {
  live trim = bench.request.trim

  <details>
    <summary>"Trimming"</summary>
    <div class="pairs">
      <NumberField
        label="Off each end"
        current={@trim.ends}
        on.set={bench.change_request(it => it.trim.ends = value)}
      />
      <NumberField
        label="Off each edge"
        current={@trim.edges}
        on.set={bench.change_request(it => it.trim.edges = value)}
      />
      <NumberField
        label="Planed off"
        current={@trim.faces}
        on.set={bench.change_request(it => it.trim.faces = value)}
      />
      <NumberField
        label="Saw kerf"
        current={@trim.kerf}
        on.set={bench.change_request(it => it.trim.kerf = value)}
      />
    </div>
    <small>"Planing comes off the thickness of each half. Only a wedge loses the kerf."</small>
  </details>
}

view ToolControls() {
  live tools = bench.request.tools

  <details>
    <summary>"Measuring error"</summary>
    <div class="pairs">
      <PositiveField
        label="Ruler ±"
        current={@tools.ruler}
        on.set={bench.change_request(it => it.tools.ruler = value)}
      />
      <PositiveField
        label="Calipers ±"
        current={@tools.calipers}
        on.set={bench.change_request(it => it.tools.calipers = value)}
      />
      <PositiveField
        label="Scale ±"
        unit="g"
        current={@tools.scale}
        on.set={bench.change_request(it => it.tools.scale = value)}
      />
      <PositiveField
        label="Tuner ±"
        unit="Hz"
        current={@tools.tuner}
        on.set={bench.change_request(it => it.tools.tuner = value)}
      />
    </div>
    <small>
      "How far off each tool may be on a test strip. Finer tools settle more close calls."
    </small>
  </details>
}

// A number that has to be more than zero.
view PositiveField(label: Str, unit: Str = "mm", current: Reading, on.set: Reading) {
  <NumberField
    label={label}
    unit={unit}
    current={current}
    refuses_zero
    on.set={if Reading.of(value) is some(reading) { on.set(reading) }}
  />
}

// An entry that can't be read gives way to the number that's still in use. The reason goes in a
// toast, since a message under the field would move whatever is being clicked next.
view NumberField(
  label: Str,
  unit: Str = "mm",
  current: Allowance,
  refuses_zero: Bool = false,
  on.set: Allowance,
) {
  fn read(typed: Str) -> Allowance {
    if refuses_zero { readings.read_required(typed) } else { readings.read_allowance(typed) }
  }

  fn enter(typed: Str) {
    number = read(typed) catch mistake {
      return toasts.show(
        "{label}: {mistake.advice} Still using {plain(current)} {unit}.",
        kind: :warning,
        duration: 10s,
      )
    }

    on.set(number)
  }

  <label>
    {label}
    <span class="input">
      <input
        inputmode="decimal"
        aria-label={label}
        value={plain(current)}
        on.change={enter(value)}
      />
      <span>{unit}</span>
    </span>
  </label>
}
