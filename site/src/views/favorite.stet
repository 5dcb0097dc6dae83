// The favorite instrument: its card beside the shortlist, and the dialog for describing it.
import unicode
import ../bench
import ../rules/billets { Favorite, Source, top_measures }
import ../rules/instruments { Id }
import ../rules/quantities { Quantity }
import ../rules/readings { Measure, Typed }
import ../rules/refusal { Refusal }
import ../rules/wood { Target, Wood }
import ../rules/workshop { FavoriteChanged }
import ./doubts { Doubts }
import ./editor { Editor }
import ./measure_fields { MeasureFields, StripPreview, focus_first_mistake }
import ./reasons
import ./refusals
import ./words

var is_editing = false

pub fn edit_favorite() { @is_editing = true }

pub view FavoriteCard() {
  <section class="panel favorite-card">
    <header>
      <hgroup>
        <p>"The top to match"</p>
        <h2>
          if bench.favorite.name.is_empty() { "Your favorite" } else { {bench.favorite.name} }
        </h2>
      </hgroup>
      <button class="small" aria-label="Edit the favorite" on.click={edit_favorite()}>
        "Edit"
      </button>
    </header>
    match bench.target {
      some(target) => <Summary target={target}/>
      none if bench.favorite.readings.is_empty() => <p class="muted">"Not described yet."</p>
      none => {
        <StillNeeded/>
        <CoarseTools/>
      }
    }
  </section>
}

pub view StillNeeded() {
  missing = bench.favorite.missing()

  if not missing.is_empty() {
    <p class="warning">"Still needed: {reasons.measure_names(missing)}."</p>
  }
}

// Names each reading on the favorite's strip that leaves nothing to match.
pub view CoarseTools() {
  for measure in bench.favorite.too_small_for(bench.request.tools) {
    <p class="warning coarse">{reasons.too_small_for_tool(measure)}</p>
  }
}

view Summary(target: Target) {
  <dl>
    <div><dt>"Weight"</dt><dd>{Quantity.weight.with_unit(target.weight)}</dd></div>
    <div><dt>"Thickness"</dt><dd>{Quantity.thickness.with_unit(target.thickness)}</dd></div>
    <WoodFact quantity={:density} value={target.wood.density}/>
    <WoodFact quantity={:stiffness} value={target.wood.stiffness}/>
  </dl>
  <Doubts suspects={target.suspects()}/>
}

// It has a range if it's known from an offcut.
view WoodFact(quantity: Quantity, value: F64) {
  <div>
    <dt>{quantity.label()}</dt>
    <dd>{quantity.with_unit(value)}</dd>
    if bench.offcut_estimate is some(own) {
      <dd class="range">{quantity.span_with_unit(own.range(quantity))}</dd>
    }
  </div>
}

pub view FavoriteDialog() {
  if @is_editing { <FavoriteForm/> }
}

table source_label(source: Source) -> Str {
  :offcut  => "I have a strip from its offcuts"
  :figures => "I know its density and stiffness"
}

view FavoriteForm() {
  // Another instrument opens behind the form if this one is deleted in another tab.
  var id = bench.instrument_id
  var instrument_name = bench.instrument.name
  var original = bench.favorite
  var draft = bench.favorite
  var typed = readings.typed_from(bench.favorite.readings)
  var is_checked = false

  // The fields that stopped the last save. They stay in sight while they're being put right.
  var refused = List<Measure>()

  live other_source = if @draft.source == :offcut { Source.figures } else { Source.offcut }
  live strays = @other_source.measures().filter(it => @refused.has(it))
  live is_changed = @draft != @original or @typed != readings.typed_from(@original.readings)

  action save() {
    skip if running

    @is_checked = true
    entered = billets.read_favorite(@typed) catch _ {
      @refused = Measure.all.filter(it => readings.mistake_in(@typed, it) is not none)
      return focus_first_mistake(@typed, top_measures + @draft.source.measures() + @strays)
    }

    favorite = Favorite { ..@draft, name: unicode.trim(@draft.name), readings: entered }
    if await keep(@id, favorite, @original) { @is_editing = false }
  }

  <Editor
    title="Your favorite instrument"
    is_changed={@is_changed}
    on.save={save()}
    on.close={@is_editing = false}
  >
    <hgroup>
      <h2>"Your favorite instrument"</h2>
      <p>
        "For {@instrument_name}, every billet is thinned, on paper, until it's as stiff as this top."
      </p>
    </hgroup>
    if bench.shelf == :made_up {
      <p class="alert warning">
        "This favorite goes with the made-up stock. To keep a real one, switch to My stock first."
      </p>
    }
    <label>"Name" <input autocomplete="off" autofocus value={edit @draft.name}/></label>
    <fieldset>
      <legend>"Its top"</legend>
      <small>
        "Give its width at the lower bout, its average thickness, and its weight without the bass bar."
      </small>
      <MeasureFields measures={top_measures} typed={edit @typed} is_checked={@is_checked}/>
    </fieldset>
    <fieldset>
      <legend>"Its wood"</legend>
      <div class="row">
        for source in Source.all {
          <label>
            <input
              type="radio"
              name="source"
              checked={@draft.source == source}
              on.change={@draft.source = source}
            />
            {source_label(source)}
          </label>
        }
      </div>
      <small>
        if @draft.source == :offcut {
          {words.strip_hint}
        } else {
          "Stiffness is Young's modulus along the grain."
        }
      </small>
      <MeasureFields
        measures={@draft.source.measures()}
        typed={edit @typed}
        is_checked={@is_checked}
      />
      if @draft.source == :offcut {
        <StripPreview typed={@typed}/>
      } else if wood_in(@typed) is some(found) {
        <Doubts suspects={found.suspects_as(:favorite)}/>
      }
    </fieldset>
    if not @strays.is_empty() {
      <fieldset class="strays">
        <legend>"Under “{source_label(@other_source)}”"</legend>
        <small>"What's entered there is saved too. Put it right, or leave it blank."</small>
        <MeasureFields measures={@strays} typed={edit @typed} is_checked/>
      </fieldset>
    }
  </Editor>
}

fn wood_in(typed: Typed) -> Wood? {
  figures = readings.read_all(typed, Source.figures.measures()) catch _ { return none }
  billets.wood_by_figures(figures)
}

// Returns false if the instrument has gone, or if its favorite has changed since it was `former`
// and she'd rather not save after all.
fn keep(id: Id, favorite: Favorite, take former: Favorite) -> Bool {
  loop {
    bench.save_favorite(id, favorite, former) catch problem {
      match problem {
        FavoriteChanged(changed) => {
          if not await editor.confirm_overwrite("favorite") { return false }
          former = changed.now
          continue
        }
        Refusal(refusal) => {
          refusals.tell(refusal)
          return false
        }
      }
    }

    return true
  }
}
