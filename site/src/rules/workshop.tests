import ./assessment { Reason }
import ./backup
import ./defaults { first_id }
import ./helpers { cut, day, good_billet }
import ./made_up
import ./offers

// With only three names for billets and three for instruments, steps often meet.
type Letter = a | b | c

// What a tab has seen of the workshop is up to three steps old.
type Lag = Int where 0 <= it <= 3

type Step =
  | add_instrument(Letter)
  | rename_instrument(Letter, to: Letter)
  | delete_instrument(Letter)
  | add_billet(Letter)
  | rename_billet(Letter, to: Letter)
  | import_billet(Letter, is_young: Bool)
  | remove_billet(Letter)
  | set_aside(Letter, instrument: Letter)
  | mark_used(Letter)
  | put_back(Letter)

const today = day("2027-03-01")

fn billet_called(letter: Letter, is_young: Bool = false) -> Billet {
  Billet {
    ..good_billet(letter.name),
    cut_on: cut(if is_young { "2026-01-01" } else { "2015-01-01" }),
  }
}

fn name_of(letter: Letter) -> Name { Name.of(letter.name) else panic("it isn't blank") }

fn id_of(workshop: Workshop, letter: Letter) -> Id? {
  workshop.instruments.keys().first_where(id => workshop.instruments[id].name == letter.name)
}

// Takes a step as a tab that shows `seen` would. It's none if that tab doesn't offer the step.
fn take_step(edit now: Workshop, seen: Workshop, step: Step, new_id: Id) -> ()? {
  match step {
    :add_instrument(name) =>
      now.add_instrument(new_id, name_of(name), :copy_of(seen.instruments.key_at(0)))
    :rename_instrument(name, to) =>
      now.rename_instrument(try id_of(seen, name), name_of(to), name_of(name))
    :delete_instrument(name) => {
      id = try id_of(seen, name)
      now.delete_instrument(id, seen.instruments[id], seen.name_set_aside_for(id))
    }
    :add_billet(name) => now.save_billet(billet_called(name), none)
    :rename_billet(name, to) => {
      former = try seen.stock.by_name.get(name.name)
      now.save_billet(Billet { ..former, name: to.name }, former)
    }
    :import_billet(name, is_young) =>
      now.import_billets([billet_called(name, is_young: is_young)], seen.stock.by_name.values())
    :remove_billet(name) => now.remove_billet(try seen.stock.by_name.get(name.name))
    :set_aside(name, instrument) => {
      id = try id_of(seen, instrument)
      now.set_aside(try seen.stock.by_name.get(name.name), id, seen.name_set_aside_for(id), today)
    }
    :mark_used(name) => {
      :set_aside(id) = try seen.ties.get(name.name) else return none
      now.mark_used(seen.stock.by_name[name.name], id)
    }
    :put_back(name) =>
      now.put_back(try seen.stock.by_name.get(name.name), try seen.ties.get(name.name))
  }

  some(())
}

// A model of what's set aside or used, as pencil marks on the billets. `instrument` is a name,
// which a deleted instrument's mark keeps.
data Mark { billet: Text, instrument: Text, is_used: Bool = false, is_deleted: Bool = false }

// What a step that was taken does to the marks. `names` has the instruments' names now, by those
// that the tab saw, and a step only rubs out a mark that the tab `showed`.
fn follow(edit marks: List<Mark>, step: Step, names: Map<Text, Text>, showed: [Mark]) {
  match step {
    :rename_instrument(name, to) => for edit mark in marks {
      if mark.instrument == name.name and not mark.is_deleted { mark.instrument = to.name }
    }
    :delete_instrument(name) => {
      rub_out(edit marks, showed, it => it.instrument == name.name and not it.is_used)
      for edit mark in marks {
        if mark.instrument == name.name { mark.is_deleted = true }
      }
    }
    :rename_billet(name, to) => for edit mark in marks {
      if mark.billet == name.name { mark.billet = to.name }
    }
    :set_aside(name, instrument) => {
      rub_out(edit marks, showed, it => it.instrument == names[instrument.name] and not it.is_used)
      marks.push(Mark { billet: name.name, instrument: names[instrument.name] })
    }
    :mark_used(name) => for edit mark in marks {
      if mark.billet == name.name { mark.is_used = true }
    }
    :put_back(name) => rub_out(edit marks, showed, it => it.billet == name.name)
    :add_instrument(_) | :add_billet(_) | :import_billet(_, _) | :remove_billet(_) => {}
  }
}

fn rub_out(edit marks: List<Mark>, showed: [Mark], is_freed: fn(Mark) -> Bool) {
  marks.retain(
    mark => not (is_freed(mark)
      and showed.any(it => it.billet == mark.billet and it.is_used == mark.is_used))
  )
}

test "tabs that are behind leave each shortlist as the pencil marks say" (
  steps: List<(Step, Lag)>,
) {
  var now = Workshop(Stock.of(Letter.all.map(it => billet_called(it))), Instrument {
    ..made_up.violin,
    name: "a",
  })

  now.add_instrument("second", "b", :copy_of(first_id))
  var marks = List<Mark>(), history = List<(Workshop, List<Mark>)>()
  for at, (step, lag) in steps {
    history.push((now, marks))
    (seen, showed) = history[max(at - lag, 0)]
    names = Map.of_pairs(
      seen.instruments.filter_map(
        (id, it) => some(("{it.name}", "{try now.instruments.get(id)?.name}"))
      )
    )
    _ = take_step(edit now, seen, step, "{at}") catch _ {
      expect now == history[at].0
      continue
    } else continue

    // No step of any kind loses or changes a billet that its tab hadn't seen as it was.
    for name, held in history[at].0.stock.by_name {
      expect seen.stock.by_name.get(name) == held or now.stock.by_name.get(name) == held
    }

    follow(edit marks, step, names, showed)
    expect marks.all(it => now.stock.by_name.has(it.billet))
    for id, instrument in now.instruments { expect_marks(now, id, instrument.name, marks) }
  }

  expect backup.read(backup.write(now)) == now
}

fn expect_marks(workshop: Workshop, id: Id, instrument: Str, marks: [Mark]) {
  billets = workshop.stock.by_name.values()
  found = offers.shortlist(workshop, billets, id, today)
  expect marks.filter(it => it.instrument == instrument and not it.is_used).map(it => it.billet)
    == [workshop.name_set_aside_for(id)].filter_map(it => it)
  for billet in billets {
    first_reason = found.left_out.first_where(it => it.billet == billet)?.reasons.first()
    match marks.filter(it => it.billet == billet.name)[..] {
      [mark] if mark.is_used => expect first_reason == Reason.held(:used(mark.instrument))
      [mark] if mark.instrument != instrument =>
        expect first_reason == Reason.held(:spoken_for(mark.instrument))
      [] | [_] => expect found.finalists.any(it => it.billet == billet)
        == (billet.cut_on == cut("2015-01-01"))
      else => panic("{billet.name} has two marks")
    }
  }
}
