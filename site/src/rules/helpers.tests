import time { Date }
import ./assessment { Request }
import ./billets { Billet, Favorite, billet_measures, top_measures }
import ./cutting { Cut }
import ./defaults
import ./fit { Outline, Trim }
import ./instruments { Instrument, Pattern }
import ./readings { Number, Reading }
import ./stock { Stock }
import ./wood { Target, Tools, Wood }
import ./workshop { Workshop }

pub const request = Request {
  outline: Outline { length: 356, width: 208, arch: 15.5, rim: 4 },
  trim: Trim { ends: 10, edges: 3, faces: 1, kerf: 2 },
  years: 5,
  tools: Tools { ruler: 0.5, calipers: 0.05, scale: 0.05, tuner: 1 },
}

pub const target = Target {
  wood: Wood { density: 400.0, stiffness: 12.0 },
  length: 356.0,
  width: 208.0,
  thickness: 2.8,
  weight: 64.0,
}

pub fn day(text: Str) -> Date { Date.parse(text) else panic("that isn't a date") }

pub fn cut(text: Str) -> Cut { Cut.read(text) else panic("that isn't a date or a year") }

// A roomy, well seasoned wedge. With a strip of 9 g, its top would weigh 63.1 to 64.7 g.
pub fn good_billet(name: Str, strip_weight: Reading = 9) -> Billet {
  values: List<Reading> = [450, 125, 48, 22, 300, 25, 3, strip_weight, 188]
  var billet = Billet { name, form: :wedge, cut_on: cut("2015-01-01") }
  for i, measure in billet_measures { billet.readings[measure] = values[i] }
  billet
}

// How far a tool is off, as a share of its limit. The worst cases are at the limits.
pub type Off = under | over | by(percent: Percent)
pub type Percent = Int where -100 <= it <= 100

pub fn Off.percent(self) -> Percent {
  match self {
    :under => -100
    :over => 100
    :by(share) => share
  }
}

// These run from finer than any real tool to about five times as coarse as the usual ones.
pub fn tools_of(errors: [u8; 4]) -> Tools {
  Tools {
    ruler: Number.units(1 + 8 * Int(errors[0])),
    calipers: Number.units(1 + Int(errors[1])),
    scale: Number.units(1 + 2 * Int(errors[2])),
    tuner: Number.units(1 + 20 * Int(errors[3])),
  }
}

fn wedge(name: Str, strip_weight: Reading, cut_on: Str) -> Billet {
  values: List<Reading> = [450, 130, 50, 25, 300, 25, 3, strip_weight, 193]
  var billet = Billet { name, form: :wedge, cut_on: cut(cut_on) }
  for i, measure in billet_measures { billet.readings[measure] = values[i] }
  billet
}

fn favorite_of(values: [Reading]) -> Favorite {
  var favorite = Favorite { source: :figures }
  for i, measure in top_measures + [:density, :stiffness] { favorite.readings[measure] = values[i] }
  favorite
}

// The everyday workshop. Anna is a violin, and Ben a viola. A and B suit both, but C hasn't had
// Ben's 10 years. B has a full cutting date, and the others a year alone.
pub fn anna_and_ben() -> Workshop {
  stock =
    Stock.of([wedge("A", 8.2, "2012"), wedge("B", 8.45, "2015-01-01"), wedge("C", 8.7, "2020")])
  var both = Workshop(stock, Instrument {
    ..defaults.instrument("Anna"),
    favorite: favorite_of([356, 208, 2.8, 64, 385, 12.2]),
  })

  both.add_instrument("ben", "Ben", :usual)
  both.save_favorite("ben", favorite_of([410, 242, 3.2, 95, 400, 11.5]), Favorite {})
  both.change_request("ben", it => {
    it.outline = Pattern.viola.outline
    it.years = 10
  })

  both
}
