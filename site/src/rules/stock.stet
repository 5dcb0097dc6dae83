// The billets on the shelves. Each is known by its name, which is what's penciled on its end.
import json { Json }
import ./billets { Billet }

pub data NameTaken {}

pub type Stock { pub readonly by_name: Map<Text, Billet> = Map() }
  claim every name, billet in @by_name { billet.name == name }

pub Stock is Json

pub fn Stock.new() -> Stock { Stock {} }

pub fn Stock.of(billets: [Billet]) -> Stock {
  var stock = Stock()
  for billet in billets { stock.put(billet) }
  stock
}

// Adds a billet, in place of any that has its name.
fn Stock.put(edit self, billet: Billet) { @by_name[billet.name] = billet }

pub fn Stock.remove(edit self, name: Str) {
  claim not @by_name.has(name)
  claim every other: Text {
    other == name or identical(@by_name.get(other), (old @by_name).get(other))
  }

  _ = @by_name.swap_remove(name)
}

// Adds the billets of a file. It's refused whole if it would replace one that wasn't agreed to.
pub fn Stock.add_all(edit self, billets: [Billet], may_replace: [Text]) {
  claim fails == any billet in billets {
    (old @by_name).has(billet.name) and not may_replace.has(billet.name)
  }

  claim if fails { identical(self, old self) }

  // A name that isn't in the file stays as it was, whether or not a billet has it.
  claim every name: Text {
    billets.any(it => it.name == name) or identical(@by_name.get(name), (old @by_name).get(name))
  }

  // Each billet arrives as it was read, unless a later one has its name.
  claim every at in 0..billets.size {
    fails
      or identical(@by_name.get(billets[at].name), some(billets[at]))
      or any later in at + 1..billets.size { billets[later].name == billets[at].name }
  }

  if billets.any(it => @by_name.has(it.name) and not may_replace.has(it.name)) { fail NameTaken {} }
  for billet in billets { @put(billet) }
}

// `former_name` is the name of the billet that was being edited, or none for a new one.
pub fn Stock.save(edit self, billet: Billet, former_name: Text?) {
  claim fails == ((old @by_name).has(billet.name) and former_name != billet.name)
  claim if fails { identical(self, old self) } else { @by_name.get(billet.name) == billet }

  // Saving one billet never loses, changes or adds another.
  claim every name, other in old @by_name { name == former_name or @by_name.get(name) == other }
  claim every name, _ in @by_name { name == billet.name or (old @by_name).has(name) }

  // Nor does a rename leave the billet behind under its old name.
  claim if succeeds and former_name is some(name) { name == billet.name or not @by_name.has(name) }

  if @by_name.has(billet.name) and former_name != billet.name { fail NameTaken {} }
  if former_name is some(name) { @remove(name) }
  @put(billet)
}
