import ./helpers { good_billet }

// With only three names and two versions of each, steps often meet.
type Name = a | b | c
data Version { name: Name, is_heavy: Bool }

fn Version.billet(self) -> Billet {
  good_billet(@name.name, strip_weight: if @is_heavy { 10 } else { 9 })
}

type Step =
  | save(Version, former: Version?)
  | remove(Version)
  | add_all(List<Version>, agreed: List<Version>)

test "a stock agrees with a plain list" (steps: List<Step>) {
  var stock = Stock(), model = List<Version>()
  for step in steps {
    match step {
      :save(saved, former) => {
        (billet, seen) = (saved.billet(), former.map(it => it.billet()))
        if former?.name != saved.name and model.any(it => it.name == saved.name) {
          expect stock.save(billet, seen) fails Refusal.billet_name_taken
        } else if former is some(version) and not model.has(version) {
          expect stock.save(billet, seen) fails Refusal.billet_changed(_)
        } else {
          stock.save(billet, seen)
          model.retain(it => former != it)
          model.push(saved)
        }
      }
      :remove(seen) => {
        if model.has(seen) {
          stock.remove(seen.billet())
          model.retain(it => it != seen)
        } else {
          expect stock.remove(seen.billet()) fails Refusal.billet_changed(_)
        }
      }
      :add_all(rows, agreed) => {
        (billets, may_replace) = (rows.map(it => it.billet()), agreed.map(it => it.billet()))
        if model.any(held => rows.any(it => it.name == held.name) and not agreed.has(held)) {
          expect stock.add_all(billets, may_replace) fails Refusal.billet_changed(some(_))
        } else {
          stock.add_all(billets, may_replace)
          for row in rows {
            model.retain(it => it.name != row.name)
            model.push(row)
          }
        }
      }
    }

    expect stock.by_name.values().sorted_by(it => it.name)
      == model.map(it => it.billet()).sorted_by(it => it.name)
  }
}
