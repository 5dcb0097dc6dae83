import ./helpers { cut, day, good_billet, request, target }
import ./ranges
import ./readings

fn ranked(stock: [Billet]) -> Shortlist {
  shortlist(stock, Map(), request, target, day("2026-06-15"))
}

test "the lightest top comes first, and a lighter one that isn't seasoned is left out" {
  green = Billet { ..good_billet("green", strip_weight: 7), cut_on: cut("2026-01-01") }
  found = ranked([good_billet("heavy", strip_weight: 10), green, good_billet("light")])
  expect found.finalists.map(it => it.billet.name) == ["light", "heavy"]
  expect found.left_out.map(it => it.billet.name) == ["green"]
}

test "an empty stock has an empty shortlist" {
  expect ranked([]) == Shortlist { finalists: [], left_out: [] }
}

test "being too close to call isn't passed along a chain" {
  // These are about 63.9, 65.1, 66.3 and 73.1 g, each to within 0.8 g or so.
  weights: List<readings.Reading> = [9, 9.25, 9.5, 11]
  finalists = ranked(weights.map(it => good_billet("{it}", strip_weight: it))).finalists
  expect List.filled_by(4, at => rivals(finalists, at)) == [[1], [0, 2], [1], []]
}

test "billets that measure the same are too close to call" {
  expect rivals(ranked([good_billet("A"), good_billet("B")]).finalists, 0) == [1]
}

fn weighing(low: F64, best: F64, high: F64) -> Finalist {
  weight = ranges.Range { low, best, high }
  Finalist {
    billet: good_billet("A"),
    estimate: Estimate {
      density: weight,
      stiffness: weight,
      thickness: weight,
      weight,
      suspects: [],
    },
  }
}

test "a wide range reaches past its neighbor, and ranges that only touch count" {
  finalists = [weighing(59.0, 60.0, 61.0), weighing(62.0, 62.5, 63.0), weighing(61.0, 66.0, 71.0)]
  expect rivals(finalists, 0) == [2] and rivals(finalists, 2) == [0, 1]
}
