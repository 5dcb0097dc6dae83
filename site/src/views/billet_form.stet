// The dialog for adding a billet or changing one.
import unicode
import widgets/dialog
import widgets/toasts
import ../bench
import ../rules/billets { Billet, billet_measures }
import ../rules/cutting
import ../rules/fit { Form }
import ../rules/readings
import ../rules/wood
import ./editor { Editor }
import ./measure_fields { MeasureFields, StripPreview, focus_first_mistake }
import ./refusals
import ./words

const new_billet = Billet { name: "", form: :wedge }

var editing: Billet? = none

pub fn add_billet() { @editing = new_billet }

pub fn edit_billet(billet: Billet) { @editing = billet }

pub view BilletDialog() {
  if @editing is some(billet) { <BilletForm key={billet.name} original={billet}/> }
}

view BilletForm(original: Billet) {
  var draft = original
  var typed = readings.typed_from(original.readings)
  var typed_cut = cutting.written(original.cut_on)
  var is_checked = false
  var name_problem: Text? = none

  live is_new = original.name.is_empty()
  live title = if @is_new { "Add a billet" } else { "Edit {original.name}" }
  live is_changed = @draft != original
    or @typed != readings.typed_from(original.readings)
    or @typed_cut != cutting.written(original.cut_on)

  action save() {
    skip if running

    @is_checked = true
    @name_problem = none
    name = unicode.trim(@draft.name)
    if name.is_empty() {
      return refuse_name("Give it the name or number that's marked on it.")
    }

    cut_on = cutting.read_optional(@typed_cut) catch _ { return Window.focus("billet-cut") }
    entered = readings.read_all(@typed, billet_measures) catch _ {
      return focus_first_mistake(@typed, billet_measures)
    }

    billet = Billet {
      ..@draft,
      name,
      origin: unicode.trim(@draft.origin),
      cut_on,
      readings: entered,
    }

    is_kept = await keep(billet, if @is_new { none } else { original }) catch refusal {
      return refuse_name(refusals.sentence(refusal))
    }

    if not is_kept { return }
    @editing = none
    if bench.is_shelf_saved {
      toasts.show("Saved {billet.name}: {bench.assess(billet).standing().label.lower_ascii()}.")
    } else {
      toasts.show("{billet.name} couldn't be saved.", kind: :error)
    }
  }

  fn refuse_name(why: Str) {
    @name_problem = why
    Window.focus("billet-name")
  }

  <Editor title={@title} is_changed={@is_changed} on.save={save()} on.close={@editing = none}>
    <hgroup>
      <h2>{@title}</h2>
      <p>
        "Leave blank whatever you haven't measured. The billet waits off the shortlist until you have."
      </p>
    </hgroup>
    if bench.shelf == :made_up and @is_new {
      <p class="alert warning">
        "This goes in the made-up stock. For real wood, switch to My stock first."
      </p>
    }
    <Identity draft={edit @draft} name_problem={@name_problem}>
      <CutField typed={edit @typed_cut} is_checked={@is_checked}/>
    </Identity>
    <fieldset>
      <legend>"The billet"</legend>
      <small>{size_hint(@draft.form)}</small>
      <MeasureFields measures={billets.size_measures} typed={edit @typed} is_checked={@is_checked}/>
    </fieldset>
    <fieldset>
      <legend>"Its test strip"</legend>
      <small>{words.strip_hint}</small>
      <MeasureFields measures={wood.strip_measures} typed={edit @typed} is_checked={@is_checked}/>
      <StripPreview typed={@typed}/>
    </fieldset>
  </Editor>
}

// Returns false if the billet has changed since it was `former`, and she'd rather not save after
// all.
fn keep(billet: Billet, take former: Billet?) -> Bool {
  loop {
    bench.save_billet(billet, former) catch :billet_changed(now) {
      is_agreed = if now is some(newer) {
        await editor.confirm_overwrite(newer.name)
      } else {
        await confirm_adding(billet.name)
      }

      if not is_agreed { return false }
      former = now
      continue
    }

    return true
  }
}

fn confirm_adding(name: Str) -> Bool {
  await dialog.confirm(
    "Add {name} as a new billet?",
    detail: "It was removed or renamed while this form was open, probably in another tab.",
    accept: "Add it",
    decline: "Keep editing",
  )
}

view Identity(edit draft: Billet, name_problem: Text?, children: view()) {
  <div class="fields two">
    <label>
      "Name"
      <input
        id="billet-name"
        aria-label="Name"
        autocomplete="off"
        autofocus
        aria-invalid={name_problem is not none}
        value={edit @draft.name}
      />
      if name_problem is some(why) { <small class="danger" role="alert">{why}</small> }
    </label>
    <label>"Origin" <input autocomplete="off" value={edit @draft.origin}/></label>
    <label>
      "Form"
      <select value={edit @draft.form}>
        for shape in Form.all { <option value={shape.name}>{shape.description}</option> }
      </select>
    </label>
    children()
  </div>
}

// This is a text field, since the browser's date field can't hold a year alone.
view CutField(edit typed: Text, is_checked: Bool) {
  live is_refused = is_checked and not cutting.is_acceptable(@typed)

  <label>
    "Cut on"
    <input
      id="billet-cut"
      aria-label="Cut on"
      aria-describedby="billet-cut-advice"
      autocomplete="off"
      aria-invalid={@is_refused}
      value={edit @typed}
    />
    if @is_refused {
      <small id="billet-cut-advice" class="danger" role="alert">{cutting.advice}</small>
    } else {
      <small id="billet-cut-advice">"A year alone, as 2015, or a full date, as 2015-12-31."</small>
    }
  </label>
}

table size_hint(form: Form) -> Str {
  :wedge     => "Measure the whole wedge, before it's sawn. Its length runs along the grain."
  :pair      => "Measure one half. Where the two differ, give the smaller figure."
  :one_piece => "Measure the whole piece. If it doesn't taper, give both edges the same thickness."
}
