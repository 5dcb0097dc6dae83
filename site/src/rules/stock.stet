// The billets on the shelves. Each is known by its name, which is what's penciled on its end.
import json { Json }
import ./billets { Billet }
import ./refusal { Refusal }

pub type Stock { pub readonly by_name: Map<Text, Billet> = Map() }
  claim every name, billet in @by_name { billet.name == name }

pub Stock is Json

pub fn Stock.new() -> Stock { Stock {} }

pub fn Stock.of(billets: [Billet]) -> Stock {
  var stock = Stock()
  for billet in billets { stock.put(billet) }
  stock
}

// Adds a billet, in place of any that has its name.
fn Stock.put(edit self, billet: Billet) { @by_name[billet.name] = billet }

// Every step that rests on a billet asks this first. `seen` is the billet as it was last shown.
pub fn Stock.check_unchanged(self, seen: Billet) {
  if @by_name.get(seen.name) != seen { fail Refusal.billet_changed(@by_name.get(seen.name)) }
}

pub fn Stock.remove(edit self, seen: Billet) {
  claim succeeds == ((old @by_name).get(seen.name) == seen)
  claim if fails { identical(self, old self) } else { not @by_name.has(seen.name) }
  claim every other: Text {
    other == seen.name or identical(@by_name.get(other), (old @by_name).get(other))
  }

  @check_unchanged(seen)
  _ = @by_name.swap_remove(seen.name)
}

// Adds the billets of a file. It's refused whole if it would replace one that wasn't agreed to.
pub fn Stock.add_all(edit self, billets: [Billet], may_replace: [Billet]) {
  claim fails == any billet in billets {
    (old @by_name).get(billet.name) is some(held) and not may_replace.has(held)
  }

  claim if fails { identical(self, old self) }

  // Nothing that she wrote down is lost, unless it's just as it was when she agreed to that.
  claim every name, held in old @by_name { may_replace.has(held) or @by_name.get(name) == held }

  // A name that isn't in the file stays as it was, whether or not a billet has it.
  claim every name: Text {
    billets.any(it => it.name == name) or identical(@by_name.get(name), (old @by_name).get(name))
  }

  // Each billet arrives as it was read, unless a later one has its name.
  claim every at in 0..billets.size {
    fails
      or identical(@by_name.get(billets[at].name), some(billets[at]))
      or any later in at + 1..billets.size { billets[later].name == billets[at].name }
  }

  for billet in billets {
    if @by_name.get(billet.name) is some(held) and not may_replace.has(held) {
      fail Refusal.billet_changed(copy held)
    }
  }

  for billet in billets { @put(billet) }
}

// `former` is the billet as it was when its form was opened, or none for a new one.
pub fn Stock.save(edit self, billet: Billet, former: Billet?) {
  spec is_taken = (old @by_name).has(billet.name) and former?.name != billet.name
  spec is_stale = former is some(seen) and (old @by_name).get(seen.name) != seen

  claim fails == (is_taken or is_stale)
  claim if fails { identical(self, old self) } else { @by_name.get(billet.name) == billet }

  // Nothing that she wrote down is lost or changed, unless it's just what the form began with.
  claim every name, held in old @by_name { former == held or @by_name.get(name) == held }

  // No other billet is added, and an edit never makes two of one.
  claim every name, _ in @by_name { name == billet.name or (old @by_name).has(name) }
  claim if succeeds and former is some(seen) {
    (old @by_name).has(seen.name) and (seen.name == billet.name or not @by_name.has(seen.name))
  }

  if @by_name.has(billet.name) and former?.name != billet.name { fail Refusal.billet_name_taken }
  if former is some(seen) { @remove(seen) }
  @put(billet)
}
