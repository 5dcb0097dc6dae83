// All that's kept between visits, and the only ways in which it changes.
import json { Json }
import ./assessment { Request }
import ./billets { Billet, Favorite }
import ./fit { Outline, Trim }
import ./instruments { Id, Instrument, Name, Pattern }
import ./stock { Stock }
import ./wood { Tools }

pub type Workshop {
  pub readonly stock: Stock,
  pub readonly instruments: Map<Id, Instrument>,
  pub trim: Trim,
  pub tools: Tools,
}
  claim @instruments.size > 0
  // allow(slow-guard): A maker has dozens of instruments, and not thousands.
  claim every a, one in @instruments {
    every b, other in @instruments { a == b or one.name != other.name }
  }

pub Workshop is Json {
  is_saved = true
  version = 2

  fn upgrade(take old: WorkshopV1) -> Workshop {
    Request { outline, trim, years, tools } = old.request
    only = Instrument { name: first_name, favorite: old.favorite, outline, years }
    Workshop { ..Workshop(old.stock, only), trim, tools }
  }
}

// A workshop as it was saved before there were instruments.
data WorkshopV1 {
  stock: Stock = Stock(),
  favorite: Favorite = Favorite {},
  request: Request = usual_request,
}

pub WorkshopV1 is Json

// This isn't random, since tabs that open a workshop before it's saved have to agree on it.
pub const first_id: Id = "first"

const first_name: Name = "Instrument 1"

const usual_request = Request {
  outline: Pattern.violin.outline,
  trim: Trim { ends: 10, edges: 3, faces: 1, kerf: 2 },
  years: 5,
  tools: Tools { ruler: 0.5, calipers: 0.05, scale: 0.05, tuner: 1 },
}

pub fn Workshop.new(take stock: Stock, take first: Instrument) -> Workshop {
  var all = Map<Id, Instrument>()
  all[first_id] = first
  Workshop { stock, instruments: all, trim: usual_request.trim, tools: usual_request.tools }
}

pub fn Workshop.empty() -> Workshop { Workshop(Stock(), instruments.usual(first_name)) }

// Why a step wasn't taken. Most of these mean that another tab got there first.
pub type Refusal =
  | blank_name
  | name_taken
  | renamed(now: Name)
  | instrument_gone
  | instrument_changed
  | last_instrument

// Where a new instrument's favorite, outline and seasoning come from.
pub type Start = usual | copy_of(Id)

pub fn Workshop.add_instrument(edit self, id: Id, name: Name, start: Start) {
  require not @instruments.has(id)

  if @instruments.any((_, other) => other.name == name) { fail Refusal.name_taken }
  added = match start {
    :usual => instruments.usual(name)
    :copy_of(source) => Instrument {
      ..(@instruments.get(source) else fail Refusal.instrument_gone),
      name,
    }
  }

  @instruments[id] = added
}

// `former` is its name as it was when the form was opened.
pub fn Workshop.rename_instrument(edit self, id: Id, name: Name, former: Name) {
  instrument = @instruments.get(id) else fail Refusal.instrument_gone
  if instrument.name != former { fail Refusal.renamed(copy instrument.name) }
  if @instruments.any((at, other) => at != id and other.name == name) { fail Refusal.name_taken }
  @instruments[id].name = name
}

// `seen` is the instrument as it was when she was asked.
pub fn Workshop.delete_instrument(edit self, id: Id, seen: Instrument) {
  instrument = @instruments.get(id) else fail Refusal.instrument_gone
  if instrument != seen { fail Refusal.instrument_changed }
  if @instruments.size == 1 { fail Refusal.last_instrument }
  @instruments.retain((other, _) => other != id)
}

pub fn Workshop.request_for(self, instrument: Instrument) -> Request {
  Request { outline: instrument.outline, trim: @trim, years: instrument.years, tools: @tools }
}

// The outline and the seasoning are this instrument's, and the rest is for them all.
pub fn Workshop.change_request(edit self, id: Id, make_change: pure fn(edit Request)) {
  var request = @request_for(@instruments.get(id) else fail Refusal.instrument_gone)
  make_change(edit request)
  @instruments[id].outline = request.outline
  @instruments[id].years = request.years
  (@trim, @tools) = (request.trim, request.tools)
}

pub data FavoriteChanged { now: Favorite }

// `former` is the favorite as it was when its form was opened.
pub fn Workshop.save_favorite(edit self, id: Id, favorite: Favorite, former: Favorite) {
  // Nothing that she wrote down is lost, unless it's just what the form began with.
  claim succeeds == ((old @instruments).get(id) is some(was) and was.favorite == former)
  claim if fails { identical(self, old self) }
  claim if succeeds {
    identical(@instruments[id], Instrument { ..(old @instruments)[id], favorite })
  }

  instrument = @instruments.get(id) else fail Refusal.instrument_gone
  if instrument.favorite != former { fail FavoriteChanged { now: copy instrument.favorite } }
  @instruments[id].favorite = favorite
}

pub fn Workshop.save_billet(edit self, billet: Billet, former: Billet?) {
  @stock.save(billet, former)
}

pub fn Workshop.import_billets(edit self, billets: [Billet], may_replace: [Billet]) {
  @stock.add_all(billets, may_replace)
}

pub fn Workshop.remove_billet(edit self, name: Str) { @stock.remove(name) }
