// The whole stock, listed or not, in a table to search and sort.
import fields
import locale
import time { Date }
import extra/data_table { DataTable }
import ../bench
import ../rules/assessment { Standing }
import ../rules/billets { Billet }
import ../rules/cutting { Cut }
import ../rules/quantities { Quantity }
import ../rules/readings { plain }
import ../rules/wood
import ./billet_sheet { BilletLink }

pub data StockRow {
  name: Text,
  origin: Text,
  standing: Text,
  // The column sorts by this, as a Date can't hold a year alone. It goes by its text, such as
  // 2015-01-01, which puts a year ahead of that year's full dates.
  cut_on: Cut?,
  // A full date is here again only for the search. The table looks for a Cut by that same text, but
  // for a Date as the cell shows it, such as Jan 1, 2015.
  cut_day: Date?,
  size: Text,
  density: F64?,
  stiffness: F64?,
}

pub StockRow is fields.Fields

fn row_for(billet: Billet, standing: Standing) -> StockRow {
  own = wood.strip_of(billet.readings)?.wood()
  sizes = billets.size_measures.map(it => billet.readings.get(it).map(plain) else "?")
  StockRow {
    name: billet.name,
    origin: billet.origin,
    standing: standing.label,
    cut_on: billet.cut_on,
    cut_day: if billet.cut_on is some(:on_day(day)) { day } else { none },
    size: "{sizes[0]} × {sizes[1]} × {sizes[2]}/{sizes[3]}",
    density: own?.density,
    stiffness: own?.stiffness,
  }
}

pub view StockTable() {
  live rows = bench.shortlist.finalists.map(it => row_for(it.billet, :listed))
    + bench.shortlist.left_out.map(it => row_for(it.billet, it.standing()))
  live columns = [
    data_table.column("name", "Billet"),
    data_table.column("standing", "Standing", filter: true, cell_class: "card-top"),
    data_table.column("origin", "Origin", filter: true),
    data_table.column("cut_on", "Cut on", also_shows: ["cut_day"]),
    data_table.column("size", "Size, mm", sortable: false),
    data_table.column("density", Quantity.density.heading(), searchable: false),
    data_table.column("stiffness", Quantity.stiffness.heading(), searchable: false),
  ]
  live table = data_table.table(@rows, row => row.name, @columns, default_sort: "name")

  <DataTable table={@table} label="Stock" empty="There are no billets yet.">
    view cell(row, field) {
      match field {
        "name" => {
          <BilletLink name={row.name}/>
          if bench.set_aside_name == row.name {
            " " <span class="badge aside">"Set aside"</span>
          }
        }
        "standing" => <span class="badge" class.success={row.standing == Standing.listed.label}>
          {row.standing}
        </span>
        "cut_on" => match row.cut_on {
          some(:on_day(day)) => "{locale.date(day)}"
          some(:in_year(year)) => "{year}"
          none => <span class="warning">"no date"</span>
        }
        "density" => <Derived quantity={:density} value={row.density}/>
        "stiffness" => <Derived quantity={:stiffness} value={row.stiffness}/>
        else => "{@table.cell_text(row, field)}"
      }
    }
  </DataTable>
}

view Derived(quantity: Quantity, value: F64?) {
  match value {
    some(number) => "{quantity.number(number)}"
    none => <span class="warning">"unknown"</span>
  }
}
