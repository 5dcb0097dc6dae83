// The billets on the shelves. Each is known by its name, which is what's penciled on its end.
import json { Json }
import ./billets { Billet }

pub data NameTaken {}

pub type Stock { pub readonly by_name: Map<Text, Billet> = Map() }
  claim every name, billet in @by_name { billet.name == name }

pub Stock is Json

pub fn Stock.new() -> Stock { Stock {} }

pub fn Stock.of(billets: [Billet]) -> Stock {
  var stock = Stock()
  for billet in billets { stock.put(billet) }
  stock
}

// Adds a billet, in place of any that has its name.
pub fn Stock.put(edit self, billet: Billet) { @by_name[billet.name] = billet }

pub fn Stock.remove(edit self, name: Str) { _ = @by_name.swap_remove(name) }

// `former_name` is the name of the billet that was being edited, or none for a new one.
pub fn Stock.save(edit self, billet: Billet, former_name: Text?) {
  claim fails == ((old @by_name).has(billet.name) and former_name != billet.name)
  claim if fails { identical(self, old self) } else { @by_name.get(billet.name) == billet }

  // Saving one billet never loses or changes another.
  claim every name, other in old @by_name { name == former_name or @by_name.get(name) == other }

  // Nor does a rename leave the billet behind under its old name.
  claim if succeeds and former_name is some(name) { name == billet.name or not @by_name.has(name) }

  if @by_name.has(billet.name) and former_name != billet.name { fail NameTaken {} }
  if former_name is some(name) { @remove(name) }
  @put(billet)
}
