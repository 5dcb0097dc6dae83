// Every instrument with its billets, in a table from which to open, rename or delete one.
import fields
import icons { Icon }
import extra/data_table
import widgets/dialog
import ../bench
import ../rules/assessment { Assessment, Standing }
import ../rules/instruments { Id, Instrument }
import ../rules/quantities { Quantity }
import ../rules/wood { Estimate }
import ./billet_sheet { BilletLink }
import ./doubts { Doubts }
import ./instrument_form { add_instrument, rename_instrument }
import ./reasons
import ./refusals

pub data InstrumentRow { id: Text, name: Text, billet: Text?, weight: F64?, thickness: F64? }

pub InstrumentRow is fields.Fields

fn row_for(id: Id, instrument: Instrument) -> InstrumentRow {
  found = bench.assess_set_aside(id)
  top = listed_top(found)
  InstrumentRow {
    id,
    name: instrument.name,
    billet: found?.billet.name,
    weight: top?.weight.best,
    thickness: top?.thickness.best,
  }
}

// A billet that no longer qualifies may have an estimate, but it would make no such top.
fn listed_top(found: Assessment?) -> Estimate? {
  if found?.standing() == Standing.listed { found?.estimate } else { none }
}

pub view Overview() {
  live rows = bench.instruments.map((id, instrument) => row_for(id, instrument))
  live columns = [
    data_table.column("name", "Instrument"),
    data_table.column("billet", "Billet set aside"),
    data_table.column("weight", Quantity.weight.label()),
    data_table.column("thickness", Quantity.thickness.label()),
    data_table.actions_column("Changes", width: 180),
  ]
  live table = data_table.table(@rows, row => row.id, @columns)

  <section class="panel overview">
    <header>
      <h2>"Instruments"</h2>
      <button on.click={add_instrument()}><Icon name={icons.plus}/>"Add instrument"</button>
    </header>
    <data_table.Table table={@table} label="Instruments">
      view cell(row, field) {
        instrument = bench.instruments.get(row.id) else return
        found = bench.assess_set_aside(row.id)
        match field {
          "name" => <Opener id={row.id} name={row.name}/>
          "billet" => <div>
            <SetAside found={found}/>
            <Used names={bench.names_used_for(row.id)}/>
          </div>
          "weight" => <TopCell quantity={:weight} top={listed_top(found)}/>
          "thickness" => <TopCell quantity={:thickness} top={listed_top(found)}/>
          else => <Changes id={row.id} instrument={instrument}/>
        }
      }
    </data_table.Table>
    if @table.page_count > 1 { <data_table.Footer table={@table}/> }
    if @rows.size == 1 { <p class="muted">"The only instrument can't be deleted."</p> }
  </section>
}

view Opener(id: Id, name: Str) {
  <div class="opener">
    <button class="link instrument" aria-label="Open {name}" on.click={bench.open_instrument(id)}>
      {name}
    </button>
    if id == bench.instrument_id { <span class="badge">"Open now"</span> }
  </div>
}

view SetAside(found: Assessment?) {
  match found {
    some(it) => <div class="set-aside">
      <BilletLink name={it.billet.name}/>
      if it.standing() != :listed { <p class="warning">{reasons.lapsed(it)}</p> }
      if listed_top(found) is some(top) { <Doubts suspects={top.suspects} is_brief/> }
    </div>
    none => <span class="set-aside muted">"None"</span>
  }
}

view Used(names: [Text]) {
  for name in names {
    <div class="used"><span class="badge">"Used"</span> " " <BilletLink name={name}/></div>
  }
}

view TopCell(quantity: Quantity, top: Estimate?) {
  range = top?.range(quantity) else return

  <span class="figure">
    <b>{quantity.with_unit(range.best)}</b>
    " "
    <span class="muted">"({quantity.span(range)})"</span>
  </span>
}

view Changes(id: Id, instrument: Instrument) {
  <div class="changes">
    <button
      class="ghost small"
      aria-label="Rename {instrument.name}"
      on.click={rename_instrument(id, instrument.name)}
    >
      "Rename"
    </button>
    <button
      class="ghost small"
      aria-label="Delete {instrument.name}"
      disabled={bench.instruments.size == 1}
      on.click={delete(id, instrument)}
    >
      "Delete"
    </button>
  </div>
}

action delete(id: Id, seen: Instrument) {
  skip if running

  freed = bench.name_set_aside_for(id)
  frees = if freed is some(name) { "This frees {name}." } else { "It has no billet set aside." }
  detail =
    "{frees} Any that were used for it stay used. Its favorite, outline and seasoning go with it."
  if await dialog.confirm(
    "Delete {seen.name}?",
    detail: detail,
    accept: "Delete",
    is_destructive: true,
  ) {
    bench.delete_instrument(id, seen, freed) catch refusal { refusals.tell(refusal) }
  }
}
