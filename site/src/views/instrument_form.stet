// The dialogs for adding an instrument and for renaming one.
import unicode
import ../bench
import ../rules/billets { Billet }
import ../rules/instruments { Id, Name }
import ../rules/refusal { Refusal }
import ../rules/workshop { Start }
import ./editor { Editor }
import ./refusals

type Job = adding(offcut_of: Billet?) | renaming(Id, Name)

var job: Job? = none

pub fn add_instrument() { @job = :adding(none) }

pub fn start_instrument_from(used: Billet) { @job = :adding(used) }

pub fn rename_instrument(id: Id, name: Name) { @job = :renaming(id, name) }

pub view InstrumentDialog() {
  match @job {
    some(:adding(used)) => <AddingForm used={used}/>
    some(:renaming(id, name)) => <RenamingForm id={id} original={name}/>
    none => {}
  }
}

view AddingForm(used: Billet?) {
  var typed = ""
  var problem: Text? = none

  // The id of the instrument to copy, or nothing. The choices stay as they were when it opened.
  var copied = ""
  var sources = bench.instruments

  fn save() {
    start: Start = if used is some(billet) {
      :offcut_of(billet)
    } else if @copied.is_empty() {
      :usual
    } else {
      :copy_of(@copied)
    }

    bench.add_instrument(read_name(@typed), start) catch refusal {
      @problem = refusals.sentence(refusal)
      return Window.focus("instrument-name")
    }

    @job = none
  }

  <Editor
    title="Add an instrument"
    is_changed={not @typed.is_empty() or not @copied.is_empty()}
    on.save={save()}
    on.close={@job = none}
  >
    <hgroup>
      <h2>"Add an instrument"</h2>
      <p>
        "It has its own favorite, outline and seasoning. Billets, trimming and tools are shared."
      </p>
    </hgroup>
    if bench.shelf == :made_up {
      <p class="alert warning">
        "This goes with the made-up stock. For a real instrument, switch to My stock first."
      </p>
    }
    <NameField typed={edit @typed} problem={@problem}/>
    if used is some(billet) {
      <p>
        "Its favorite has the strip of {billet.name} as its offcut. The finished top's sizes, thickness and weight stay blank until you enter them."
      </p>
    } else {
      <label>
        "Start with"
        <select value={edit @copied}>
          <option value="">"The usual outline and seasoning, and no favorite"</option>
          for id, source in @sources key id {
            <option value={id}>"A copy of {source.name}"</option>
          }
        </select>
      </label>
    }
  </Editor>
}

view RenamingForm(id: Id, original: Name) {
  var typed: Text = original
  var former: Name = original
  var problem: Text? = none

  fn save() {
    bench.rename_instrument(id, read_name(@typed), @former) catch refusal {
      if refusal is :renamed(now) { @former = now }
      @problem = refusals.sentence(refusal)
      return Window.focus("instrument-name")
    }

    @job = none
  }

  <Editor
    title="Rename {original}"
    is_changed={@typed != original}
    on.save={save()}
    on.close={@job = none}
  >
    <h2>"Rename {original}"</h2>
    <NameField typed={edit @typed} problem={@problem}/>
  </Editor>
}

fn read_name(typed: Str) -> Name { Name.of(unicode.trim(typed)) else fail Refusal.blank_name }

view NameField(edit typed: Text, problem: Text?) {
  <label>
    "Name"
    <input
      id="instrument-name"
      aria-label="Name"
      autocomplete="off"
      autofocus
      aria-invalid={problem is not none}
      value={edit @typed}
    />
    if problem is some(why) { <small class="danger" role="alert">{why}</small> }
  </label>
}
