// All that's kept between visits, and the only ways in which it changes.
import json { Json }
import time { Date }
import ./assessment { Hold, Request }
import ./billets { Billet, Favorite }
import ./defaults
import ./fit { Trim }
import ./instruments { Id, Instrument, Name }
import ./old_saves { WorkshopV1 }
import ./refusal { Refusal }
import ./stock { Stock }
import ./wood { Tools }

// A used billet follows its instrument's name, and keeps the last one if that's deleted.
pub type Tie = set_aside(Id) | used(Id) | used_for_deleted(Name)
pub Tie is Json

// `ties` goes by the billet's name, so no billet can have two.
pub type Workshop {
  pub readonly stock: Stock,
  pub readonly instruments: Map<Id, Instrument>,
  pub readonly ties: Map<Text, Tie>,
  pub readonly trim: Trim,
  pub readonly tools: Tools,
}
  claim @instruments.size > 0
  // allow(slow-guard): A maker has dozens of instruments, and not thousands.
  claim every a, one in @instruments {
    every b, other in @instruments { a == b or one.name != other.name }
  }
  claim every name, _ in @ties { @stock.by_name.has(name) }
  claim every _, tie in @ties {
    if tie is :set_aside(id) | :used(id) { @instruments.has(id) }
  }
  // No instrument has two billets set aside.
  // allow(slow-guard): The inner loop only runs once for each instrument.
  claim every a, one in @ties {
    if one is :set_aside(_) {
      every b, other in @ties { a == b or one != other }
    }
  }
  // A step that's refused overwrites nothing.
  claim every method {
    if fails { identical(self, old self) }
  }
  // A billet stays set aside or used. Each of the exceptions claims just which ties it changes.
  claim every method except [
    save_billet,
    set_aside,
    mark_used,
    put_back,
    delete_instrument,
    restore,
  ] { identical(@ties, old @ties) }
  claim every method except [save_billet, import_billets, remove_billet, restore] {
    identical(@stock, old @stock)
  }
  claim every method except [
    add_instrument,
    rename_instrument,
    delete_instrument,
    change_request,
    save_favorite,
    restore,
  ] { identical(@instruments, old @instruments) }
  claim every method except [change_request, restore] {
    @trim == old @trim and @tools == old @tools
  }

pub Workshop is Json {
  is_saved = true
  version = 2

  fn upgrade(take old: WorkshopV1) -> Workshop {
    Request { outline, trim, years, tools } = old.request
    only = Instrument { name: defaults.first_name, favorite: old.favorite, outline, years }
    Workshop { ..Workshop(old.stock, only), trim, tools }
  }
}

pub fn Workshop.new(take stock: Stock, take first: Instrument) -> Workshop {
  var all = Map<Id, Instrument>()
  all[defaults.first_id] = first
  Workshop {
    stock,
    instruments: all,
    ties: Map(),
    trim: defaults.request.trim,
    tools: defaults.request.tools,
  }
}

pub fn Workshop.empty() -> Workshop { Workshop(Stock(), defaults.instrument(defaults.first_name)) }

// The caller has to have checked that the parts keep a workshop's rules, as a restore does.
pub fn Workshop.from_parts(
  stock: Stock,
  all: Map<Id, Instrument>,
  ties: Map<Text, Tie>,
  trim: Trim,
  tools: Tools,
) -> Workshop {
  proved require all.size > 0
  proved require every a, one in all {
    every b, other in all { a == b or one.name != other.name }
  }

  proved require every name, tie in ties {
    stock.by_name.has(name)
      and (if tie is :set_aside(id) | :used(id) { all.has(id) })
      and if tie is :set_aside(_) {
        every b, other in ties { name == b or tie != other }
      }
  }

  Workshop { stock, instruments: all, ties, trim, tools }
}

// Where a new instrument's favorite, outline and seasoning come from.
pub type Start = usual | copy_of(Id) | offcut_of(Billet)

pub fn Workshop.add_instrument(edit self, id: Id, name: Name, start: Start) {
  require not @instruments.has(id)
  claim @keeps_others(old self, id)
  claim if succeeds { @instruments.get(id)?.name == name }

  if @instruments.any((_, other) => other.name == name) { fail Refusal.instrument_name_taken }
  added = match start {
    :usual => defaults.instrument(name)
    :copy_of(source) => Instrument {
      ..(@instruments.get(source) else fail Refusal.instrument_gone),
      name,
    }
    :offcut_of(seen) => {
      @stock.check_unchanged(seen)
      some(:used(made)) = @hold_on(seen.name) else fail Refusal.tie_changed
      Instrument { ..defaults.instrument(name), favorite: seen.as_offcut(made) }
    }
  }

  @instruments[id] = added
}

// `former` is its name as it was when the form was opened.
pub fn Workshop.rename_instrument(edit self, id: Id, name: Name, former: Name) {
  claim @keeps_others(old self, id)
  claim if succeeds {
    (old @instruments).get(id) is some(was)
      and was.name == former
      and identical(@instruments.get(id), some(Instrument { ..was, name }))
  }

  instrument = @instruments.get(id) else fail Refusal.instrument_gone
  if instrument.name != former { fail Refusal.renamed(copy instrument.name) }
  if @instruments.any((at, other) => at != id and other.name == name) {
    fail Refusal.instrument_name_taken
  }

  @instruments[id].name = name
}

// `seen` is the instrument as it was when she was asked, and `freed` the billet that was named.
pub fn Workshop.delete_instrument(edit self, id: Id, seen: Instrument, freed: Text?) {
  claim @keeps_others(old self, id)
  claim if succeeds {
    (old @instruments).get(id) == seen and not @instruments.has(id)
  }

  // It frees only the billet that she was told of, and its used billets keep its last name.
  claim every name: Text {
    was = (old @ties).get(name)
    fails
      or if freed == name {
        was == Tie.set_aside(id) and not @ties.has(name)
      } else if was == Tie.used(id) {
        @ties.get(name) == Tie.used_for_deleted(seen.name)
      } else {
        @ties.get(name) == was
      }
  }

  instrument = @instruments.get(id) else fail Refusal.instrument_gone
  if instrument != seen { fail Refusal.instrument_changed }
  if @instruments.size == 1 { fail Refusal.last_instrument }
  if @name_set_aside_for(id) != freed { fail Refusal.choice_changed }
  if freed is some(name) { @ties.swap_remove(name) }
  for _, edit tie in @ties {
    if tie == :used(id) { tie = :used_for_deleted(seen.name) }
  }

  @instruments.retain((other, _) => other != id)
}

// Whether every instrument but this one is as it was.
spec fn Workshop.keeps_others(self, was: Workshop, id: Id) -> Bool {
  every other: Id {
    other == id or identical(@instruments.get(other), was.instruments.get(other))
  }
}

pub fn Workshop.request_for(self, instrument: Instrument) -> Request {
  Request { outline: instrument.outline, trim: @trim, years: instrument.years, tools: @tools }
}

// The outline and the seasoning are this instrument's, and the rest is for them all.
pub fn Workshop.change_request(edit self, id: Id, make_change: pure fn(edit Request)) {
  claim @keeps_others(old self, id)

  var request = @request_for(@instruments.get(id) else fail Refusal.instrument_gone)
  make_change(edit request)
  @instruments[id].outline = request.outline
  @instruments[id].years = request.years
  (@trim, @tools) = (request.trim, request.tools)
}

pub data FavoriteChanged { now: Favorite }

// `former` is the favorite as it was when its form was opened.
pub fn Workshop.save_favorite(edit self, id: Id, favorite: Favorite, former: Favorite) {
  // Nothing that she wrote down is lost, unless it's just what the form began with.
  claim succeeds == ((old @instruments).get(id) is some(was) and was.favorite == former)
  claim @keeps_others(old self, id)
  claim if succeeds {
    identical(@instruments[id], Instrument { ..(old @instruments)[id], favorite })
  }

  instrument = @instruments.get(id) else fail Refusal.instrument_gone
  if instrument.favorite != former { fail FavoriteChanged { now: copy instrument.favorite } }
  @instruments[id].favorite = favorite
}

pub fn Workshop.save_billet(edit self, billet: Billet, former: Billet?) {
  // A tie follows its billet through a rename, and a new billet has none.
  claim if succeeds {
    @ties.get(billet.name) == if former is some(seen) { (old @ties).get(seen.name) } else { none }
  }

  claim every name: Text {
    name == billet.name or former?.name == name or @ties.get(name) == (old @ties).get(name)
  }

  @stock.save(billet, former)
  if former is some(seen) and @ties.swap_remove(seen.name) is some(tie) { @ties[billet.name] = tie }
}

pub fn Workshop.import_billets(edit self, billets: [Billet], may_replace: [Billet]) {
  @stock.add_all(billets, may_replace)
}

pub fn Workshop.remove_billet(edit self, seen: Billet) {
  claim succeeds == ((old @stock).by_name.get(seen.name) == seen and not (old @ties).has(seen.name))

  // The stock loses just what she saw, so saving that again undoes the removal.
  claim every name: Text {
    was = (old @stock).by_name.get(name)
    @stock.by_name.get(name) == if succeeds and was == seen { none } else { was }
  }

  if @hold_on(seen.name) is some(hold) { fail Refusal.tied(hold) }
  @stock.remove(seen)
}

// `former` is the billet that she agreed to free, or none if she saw that it had none.
pub fn Workshop.set_aside(edit self, seen: Billet, id: Id, former: Text?, today: Date) {
  claim succeeds
    == ((old @instruments).get(id) is some(instrument)
      and (old @stock).by_name.get(seen.name) == seen
      and not (old @ties).has(seen.name)
      and (old self).name_set_aside_for(id) == former
      and assessment.qualifies(
        seen,
        (old self).request_for(instrument),
        instrument.favorite.target(old @tools),
        today,
      ))
  claim if succeeds { @ties.get(seen.name) == Tie.set_aside(id) }

  // It frees only the billet that she agreed to, which was this instrument's.
  claim if succeeds and former is some(name) {
    (old @ties).get(name) == Tie.set_aside(id) and not @ties.has(name)
  }

  claim every name: Text {
    name == seen.name or former == name or @ties.get(name) == (old @ties).get(name)
  }

  instrument = @instruments.get(id) else fail Refusal.instrument_gone
  @stock.check_unchanged(seen)
  if @hold_on(seen.name) is some(hold) { fail Refusal.tied(hold) }
  if @name_set_aside_for(id) != former { fail Refusal.choice_changed }
  target = instrument.favorite.target(@tools)
  found = assessment.assess(seen, none, @request_for(instrument), target, today)
  if found.standing() != :listed { fail Refusal.unqualified }
  if former is some(name) { @ties.swap_remove(name) }
  @ties[seen.name] = :set_aside(id)
}

pub fn Workshop.mark_used(edit self, seen: Billet, id: Id) {
  claim succeeds
    == ((old @stock).by_name.get(seen.name) == seen
      and (old @ties).get(seen.name) == Tie.set_aside(id))
  claim if succeeds { @ties.get(seen.name) == Tie.used(id) }
  claim every name: Text {
    name == seen.name or @ties.get(name) == (old @ties).get(name)
  }

  @check_tie(seen, :set_aside(id))
  @ties[seen.name] = :used(id)
}

pub fn Workshop.put_back(edit self, seen: Billet, tie: Tie) {
  claim succeeds
    == ((old @stock).by_name.get(seen.name) == seen and (old @ties).get(seen.name) == tie)
  claim if succeeds { not @ties.has(seen.name) }
  claim every name: Text {
    name == seen.name or @ties.get(name) == (old @ties).get(name)
  }

  @check_tie(seen, tie)
  @ties.swap_remove(seen.name)
}

// `seen` is the workshop as it was when she was asked.
pub fn Workshop.restore(edit self, restored: Workshop, seen: Workshop) {
  claim succeeds == (old self == seen)
  claim if succeeds { identical(self, restored) }

  if self != seen { fail Refusal.workshop_changed }
  self = restored
}

// Fails unless the billet and its tie are both as she saw them.
fn Workshop.check_tie(self, seen: Billet, tie: Tie) {
  @stock.check_unchanged(seen)
  if @ties.get(seen.name) != tie { fail Refusal.tie_changed }
}

// An instrument has one such billet at most.
pub fn Workshop.name_set_aside_for(self, id: Id) -> Text? {
  claim every name: Text { (result == name) == (@ties.get(name) == Tie.set_aside(id)) }

  for name, tie in @ties {
    if tie == :set_aside(id) { return name }
  }

  none
}

// The names of the billets that went into an instrument.
pub fn Workshop.names_used_for(self, id: Id) -> List<Text> {
  claim every name: Text { result.has(name) == (@ties.get(name) == Tie.used(id)) }

  @ties.filter((_, tie) => tie == :used(id)).keys()
}

// A billet's tie, with its instrument's name.
pub fn Workshop.hold_on(self, name: Str) -> Hold? {
  match try @ties.get(name) {
    :set_aside(id) => :spoken_for(@instruments[id].name)
    :used(id) => :used(@instruments[id].name)
    :used_for_deleted(last_name) => :used(last_name)
  }
}
