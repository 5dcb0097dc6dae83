import ./helpers { good_billet }
import ./ranges { Range }
import ./wood { Estimate }

const favorite = Wood { density: 400.0, stiffness: 12.0 }

fn around(best: F64, error: F64) -> Range { Range { low: best - error, best, high: best + error } }

fn finalist(name: Str, density: F64, stiffness: F64) -> Finalist {
  Finalist {
    billet: good_billet(name),
    estimate: Estimate {
      density: around(density, 10.0),
      stiffness: around(stiffness, 0.5),
      thickness: around(3.0, 0.1),
      weight: around(64.0, 1.0),
    },
  }
}

fn names(finalists: [Finalist]) -> List<Text> {
  most_alike(finalists, favorite).map(it => it.billet.name)
}

test "every twin is named, nearest first, and a twin has to match in both ways" {
  near_misses = [finalist("dense", 411.0, 12.0), finalist("stiff", 400.0, 12.6)]
  expect names(near_misses + [finalist("a", 390.0, 12.5), finalist("b", 400.0, 12.0)]) == ["b", "a"]
}

test "with no twin, density and stiffness both count toward the nearest" {
  expect names([
    finalist("dense", 480.0, 12.0), finalist("stiff", 400.0, 14.4),
    finalist("between", 420.0, 12.6),
  ]) == ["between"]
  expect names([]).is_empty()
}
