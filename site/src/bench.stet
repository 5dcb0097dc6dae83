// The page's state: the workshop that's open, today's date, and the shortlist that follows.
import json { Json }
import locale
import page
import router
import storage
import time { Date }
import widgets/toasts
import ./rules/assessment { Assessment, Hold, Request }
import ./rules/billets { Billet, Favorite }
import ./rules/instruments { Id, Instrument, Name }
import ./rules/likeness
import ./rules/made_up { made_up_workshop }
import ./rules/offers
import ./rules/workshop { Start, Tie, Workshop }
import ./views/refusals

// The made-up workshop is saved apart from the maker's own, so that no invented figure can ever
// stand in for one of hers.
pub table Shelf | label: Str {
  made_up       | "Made-up stock"
  own           | "My stock"
}

data Choices is Json { by_shelf: Map<Text, Id> = Map() }

pub var today = local_today()

// A change that the browser won't store stays on the page, where it can still be backed up, and
// goes in with the next save that works.
live made_up = storage.slot("made-up workshop", made_up_workshop(@today), shows_notice: false)
live own = storage.slot("own workshop", Workshop.empty(), shows_notice: false)

// Whoever has begun a workshop of their own comes back to it.
pub var shelf: Shelf = if @own.value == Workshop.empty() and not @own.is_unreadable {
  :made_up
} else {
  :own
}

live open = if @shelf == :own { @own.value } else { @made_up.value }

// The open instrument's id on each shelf. It's this tab's alone, and outlasts a reload.
live choices = storage.slot("open instruments", Choices {}, area: :session, shows_notice: false)
live choice = @choices.value.by_shelf.get(@shelf.name)

pub live is_unreadable = @shelf == :own and @own.is_unreadable
pub live is_shelf_saved = not (if @shelf == :own { @own.has_failed } else { @made_up.has_failed })
pub live has_unsaved_changes = @own.has_failed or @made_up.has_failed
pub live stock = by_name(@open.stock.by_name.values())
pub live instruments = @open.instruments

pub live instrument_id: Id = if @choice is some(id) and @instruments.has(id) {
  id
} else {
  @instruments.key_at(0)
}

pub live instrument = @instruments[@instrument_id]
pub live favorite = @instrument.favorite
pub live request = @open.request_for(@instrument)
pub live target = @favorite.target(@request.tools)
pub live favorite_name = if @favorite.name.is_empty() { "your favorite" } else { @favorite.name }
pub live shortlist = offers.shortlist(@open, @stock, @instrument_id, @today)
pub live favorite_weight = @target.map(it => it.own_weight(@request.outline))
pub live offcut_estimate = @target?.offcut_estimate(@request.outline)

pub live most_alike = if @target is some(target) {
  likeness.most_alike(@shortlist.finalists, target, @request)
} else {
  none
}

pub live match_names = likeness.match_names(@most_alike)

pub fn assess(billet: Billet) -> Assessment { offers.assess(@open, billet, @instrument_id, @today) }

pub fn name_set_aside_for(id: Id) -> Text? { @open.name_set_aside_for(id) }

// The billet that's set aside for an instrument, as it stands for that one.
pub fn assess_set_aside(id: Id) -> Assessment? {
  offers.assess(@open, @open.stock.by_name[try name_set_aside_for(id)], id, @today)
}

// This is the open instrument's.
pub live set_aside_name = name_set_aside_for(@instrument_id)

pub fn names_used_for(id: Id) -> List<Text> {
  var names = @open.names_used_for(id)
  locale.sort_by(edit names, it => it)
  names
}

pub fn tie_of(name: Str) -> (Tie, Hold)? { (try @open.ties.get(name), try @open.hold_on(name)) }

pub fn show(chosen: Shelf) { @shelf = chosen }

pub fn open_instrument(id: Id) {
  shown = @shelf
  @choices.change(it => it.by_shelf[shown.name] = id)
}

// The first instrument stands in for one that has gone, but never without a word.
task settle_the_choice {
  run while @choice != @instrument_id

  if @choice is not none {
    toasts.show("The instrument that was open has gone, so {@instrument.name} is open now.")
  }

  open_instrument(@instrument_id)
}

pub fn add_instrument(name: Name, start: Start) {
  id = page.uuid()
  change_on(@shelf, it => it.add_instrument(id, name, start))
  open_instrument(id)
}

pub fn rename_instrument(id: Id, name: Name, former: Name) {
  change_on(@shelf, it => it.rename_instrument(id, name, former))
}

pub fn delete_instrument(id: Id, seen: Instrument, freed: Text?) {
  change_on(@shelf, it => it.delete_instrument(id, seen, freed))
}

pub fn set_aside(seen: Billet, id: Id, former: Text?) {
  day = @today
  change_on(@shelf, it => it.set_aside(seen, id, former, day))
}

pub fn mark_used(seen: Billet, id: Id) { change_on(@shelf, it => it.mark_used(seen, id)) }

pub fn put_back(seen: Billet, tie: Tie) { change_on(@shelf, it => it.put_back(seen, tie)) }

// A view may change the settings as it likes. The stock and the favorite only change by their
// rules.
pub fn change_request(make_change: pure fn(edit Request)) {
  id = @instrument_id
  change_on(@shelf, it => it.change_request(id, make_change)) catch refusal {
    refusals.tell(refusal)
  }
}

fn change_on<E>(chosen: Shelf, make_change: pure fn(edit Workshop) fails E) fails E {
  if chosen == :own { @own.change(make_change) } else { @made_up.change(make_change) }
}

pub fn save_again() {
  if @own.has_failed {
    @own.change(_ => {})
  }

  if @made_up.has_failed {
    @made_up.change(_ => {})
  }
}

pub fn reset_made_up() { @made_up.set(made_up_workshop(@today)) }

pub fn save_billet(billet: Billet, former: Billet?) {
  change_on(@shelf, it => it.save_billet(billet, former))
}

pub fn save_favorite(id: Id, described: Favorite, former: Favorite) {
  change_on(@shelf, it => it.save_favorite(id, described, former))
}

pub fn own_billet(name: Str) -> Billet? { @own.value.stock.by_name.get(name) }

// A file always goes to the maker's own stock, which is then shown.
pub fn import_billets(imported: [Billet], may_replace: [Billet]) {
  @own.change(it => it.import_billets(imported, may_replace))
  @shelf = :own
}

// This has any changes that the browser couldn't save.
pub live own_workshop = @own.value

pub fn restore(restored: Workshop, seen: Workshop) {
  @own.change(it => it.restore(restored, seen))

  // A slot doesn't write the value that it already shows, even over a save that has been damaged.
  if @own.is_unreadable and not @own.has_failed {
    @own.set(Workshop.empty())
    @own.set(restored)
  }

  @shelf = :own
}

pub action remove_billet(billet: Billet) {
  overlap if running

  // The other shelf may be showing by the time that Undo is pressed.
  taken_from = @shelf
  change_on(@shelf, it => it.remove_billet(billet)) catch refusal { return refusals.tell(refusal) }

  caveat = if @is_shelf_saved { "" } else { ", but only until this page is closed" }
  if await toasts.show_with_button("Removed {billet.name}{caveat}.", "Undo") {
    change_on(taken_from, it => it.save_billet(billet, none)) catch _ {
      toasts.show(
        "Another billet is now called {billet.name}, so it wasn't put back.",
        kind: :warning,
      )
    }
  }
}

fn by_name(take all: List<Billet>) -> List<Billet> {
  locale.sort_by(edit all, it => it.name)
  all
}

fn local_today() -> Date { locale.local_date(Clock.now()) else time.date(Clock.now()) }

// A billet can finish seasoning while the page is open.
task follow_the_date {
  loop {
    await sleep(1m)
    @today = local_today()
  }
}

task guard_unsaved_changes {
  run while @has_unsaved_changes

  await router.ask_before_leaving("Leave, and lose the changes that couldn't be saved?")
}
