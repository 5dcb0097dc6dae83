// A made-up workshop to try the page on. Six of its billets miss the shortlist, for being too
// small, too young, undated or not fully measured.
import time { Date }
import ./billets { Billet, Favorite, billet_measures, top_measures }
import ./cutting { Cut }
import ./defaults
import ./fit { Form }
import ./instruments { Instrument }
import ./readings { Measure, Reading, Readings }
import ./stock { Stock }
import ./workshop { Workshop }

// Each row has a name, an origin, a form, the months since it was cut, and its readings in the
// order of `billet_measures`.
const rows: List<(Text, Text, Form, Int?, List<Reading>)> = [
  ("VF-03", "Val di Fiemme", :wedge, 150, [455, 128, 48, 22, 300, 25.1, 3.02, 8, 198.3]),
  ("VF-07", "Val di Fiemme", :wedge, 98, [480, 140, 54, 26, 320, 24.8, 3.1, 8.88, 180.5]),
  ("VF-11", "Val di Fiemme", :wedge, 31, [460, 130, 50, 24, 300, 25, 2.96, 7.5, 196.8]),
  ("BC-02", "British Columbia", :pair, 205, [440, 122, 21, 11, 300, 25.2, 3.05, 7.96, 183.2]),
  ("BC-05", "British Columbia", :pair, 205, [368, 118, 20, 10, 280, 25, 2.9, 7.08, 209.9]),
  ("BG-01", "Bergün", :wedge, 112, [470, 135, 52, 24, 300, 24.9, 3, 8.7, 192.2]),
  ("BG-04", "Bergün", :wedge, 76, [450, 125, 47, 21, 300, 25, 2.94, 9.08, 197.8]),
  ("BG-09", "Bergün", :wedge, 112, [445, 124, 38, 17, 300, 25.1, 3.08, 8.6, 203.7]),
  ("RI-12", "Risoux", :one_piece, 290, [460, 255, 24, 20, 320, 25.3, 3.12, 10.08, 173.5]),
  ("RI-14", "Risoux", :wedge, 64, [490, 142, 55, 27, 320, 25, 3, 10.2, 166.5]),
  ("RI-15", "Risoux", :wedge, 64, [450, 126, 48, 22, 300, 24.7, 2.98, 8.66]),
  ("LA-06", "Latemar", :wedge, 133, [452, 106, 46, 25, 300, 25, 3.04, 8.34, 196.2]),
  ("LA-08", "Latemar", :pair, 171, [475, 138, 24, 12, 300, 25.2, 2.92, 9.85, 182.8]),
  ("CA-21", "Carpathians", :wedge, 88, [455, 127, 49, 20, 300, 24.9, 3.06, 9.85, 182.1]),
  ("Attic find", "", :wedge, none, [430, 120, 46, 22, 280, 24.6, 2.88, 7.5, 215.2]),
]

// The dates count back from today, so the young billet is young whenever the page is first opened.
pub fn made_up_workshop(today: Date) -> Workshop {
  billets = rows.map(((name, origin, form, months, values)) => Billet {
    name,
    origin,
    form,
    cut_on: if months is some(age) {
      today.plus_months(-age).map(day => Cut.on_day(day))
    } else {
      none
    },
    readings: paired(billet_measures, values),
  })

  Workshop(Stock.of(billets), violin)
}

pub const violin = Instrument {
  ..defaults.instrument("Marta's violin"),
  favorite: Favorite {
    name: "Lucia",
    source: :figures,
    readings: paired(top_measures + [:density, :stiffness], [356, 208, 2.8, 64, 385, 12.2]),
  },
}

fn paired(measures: [Measure], values: [Reading]) -> Readings {
  var found = Readings()
  for i, value in values { found[measures[i]] = value }
  found
}
