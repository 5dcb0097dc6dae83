import ./helpers { good_billet }
import ./readings { Reading }

// With only three names, steps often meet.
type Name = a | b | c

type Step =
  | save(Name, Reading, former: Name?)
  | remove(Name)
  | add_all(List<(Name, Reading)>, agreed: List<Name>)

test "a stock agrees with a plain list" (steps: List<Step>) {
  var stock = Stock(), model = List<Billet>()
  for step in steps {
    match step {
      :save(name, weight, former) => {
        billet = good_billet(name.name, strip_weight: weight)
        former_name = former.map(it => "{it.name}")
        if former != name and model.any(it => it.name == name.name) {
          expect stock.save(billet, former_name) fails NameTaken {}
        } else {
          stock.save(billet, former_name)
          model.retain(it => it.name != former_name)
          model.push(billet)
        }
      }
      :remove(name) => {
        stock.remove(name.name)
        model.retain(it => it.name != name.name)
      }
      :add_all(rows, agreed) => {
        billets = rows.map(((name, weight)) => good_billet(name.name, strip_weight: weight))
        may_replace = agreed.map(it => "{it.name}")
        if model.any(
          held => billets.any(it => it.name == held.name) and not may_replace.has(held.name)
        ) {
          expect stock.add_all(billets, may_replace) fails NameTaken {}
        } else {
          stock.add_all(billets, may_replace)
          for billet in billets {
            model.retain(it => it.name != billet.name)
            model.push(billet)
          }
        }
      }
    }

    expect stock.by_name.values().sorted_by(it => it.name) == model.sorted_by(it => it.name)
  }
}
