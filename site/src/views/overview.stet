// Every instrument, in a table from which to open, rename or delete one.
import fields
import icons { Icon }
import extra/data_table
import widgets/dialog
import ../bench
import ../rules/instruments { Id, Instrument }
import ./instrument_form { add_instrument, rename_instrument }
import ./refusals

pub data InstrumentRow { id: Text, name: Text }

pub InstrumentRow is fields.Fields

pub view Overview() {
  live rows = bench.instruments.map((id, instrument) => InstrumentRow { id, name: instrument.name })
  live columns = [
    data_table.column("name", "Instrument"),
    data_table.actions_column("Changes", width: 180),
  ]
  live table = data_table.table(@rows, row => row.id, @columns)

  <section class="panel overview">
    <header>
      <h2>"Instruments"</h2>
      <button on.click={add_instrument()}><Icon name={icons.plus}/>"Add instrument"</button>
    </header>
    <data_table.Table table={@table} label="Instruments">
      view cell(row, field) {
        instrument = bench.instruments.get(row.id) else return
        match field {
          "name" => <Opener id={row.id} name={row.name}/>
          else => <Changes id={row.id} instrument={instrument}/>
        }
      }
    </data_table.Table>
    if @table.page_count > 1 { <data_table.Footer table={@table}/> }
    if @rows.size == 1 { <p class="muted">"The only instrument can't be deleted."</p> }
  </section>
}

view Opener(id: Id, name: Str) {
  <span>
    <button class="link instrument" aria-label="Open {name}" on.click={bench.open_instrument(id)}>
      {name}
    </button>
    if id == bench.instrument_id { " " <span class="badge">"Open"</span> }
  </span>
}

view Changes(id: Id, instrument: Instrument) {
  <div class="changes">
    <button
      class="ghost small"
      aria-label="Rename {instrument.name}"
      on.click={rename_instrument(id, instrument.name)}
    >
      "Rename"
    </button>
    <button
      class="ghost small"
      aria-label="Delete {instrument.name}"
      disabled={bench.instruments.size == 1}
      on.click={delete(id, instrument)}
    >
      "Delete"
    </button>
  </div>
}

action delete(id: Id, seen: Instrument) {
  skip if running

  detail = "Its favorite, outline and seasoning go with it."
  if await dialog.confirm(
    "Delete {seen.name}?",
    detail: detail,
    accept: "Delete",
    is_destructive: true,
  ) {
    bench.delete_instrument(id, seen, none) catch refusal { refusals.tell(refusal) }
  }
}
