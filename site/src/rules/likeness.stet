// Which finalists are most like the favorite's wood. The lightest needn't be, and a billet can
// match the favorite's weight by being both denser and stiffer.
import ./assessment { Request }
import ./fit { Outline }
import ./ranking { Finalist }
import ./wood { Estimate, Target, Wood }

// Whether the measurements can't tell it from the favorite's wood.
pub fn is_match(finalist: Finalist, target: Target, request: Request) -> Bool {
  // A maker is never told of a match that the plots beside it rule out.
  claim if result {
    match target.offcut_estimate(request.outline) {
      some(own) => finalist.estimate.weight.overlaps(own.weight)
        and finalist.estimate.density.overlaps(own.density)
        and finalist.estimate.stiffness.overlaps(own.stiffness)
      none => finalist.estimate.weight.has(target.own_weight(request.outline))
        and finalist.estimate.density.has(target.wood.density)
        and finalist.estimate.stiffness.has(target.wood.stiffness)
    }
  }

  strip = wood.strip_of(finalist.billet.readings) else return false
  meets_on_plots(finalist.estimate, target, request.outline)
    and wood.could_match(strip, request.tools, target)
}

fn meets_on_plots(estimate: Estimate, target: Target, outline: Outline) -> Bool {
  match target.offcut_estimate(outline) {
    some(own) => estimate.density.overlaps(own.density)
      and estimate.stiffness.overlaps(own.stiffness)
      and estimate.weight.overlaps(own.weight)
    none => estimate.density.has(target.wood.density)
      and estimate.stiffness.has(target.wood.stiffness)
      and estimate.weight.has(target.own_weight(outline))
  }
}

pub type Likeness = matches(List<Finalist>) | nearest(Finalist)

// Every match, nearest first. If there's none, it's the one finalist that comes nearest.
pub fn most_alike(finalists: [Finalist], target: Target, request: Request) -> Likeness? {
  claim (result is none) == finalists.is_empty()
  claim if result is some(:matches(matches)) {
    not matches.is_empty()
      and is_permutation(matches, finalists.filter(it => is_match(it, target, request)))
      and every finalist in matches { is_match(finalist, target, request) }
  }

  claim if result is some(:nearest(_)) {
    every finalist in finalists { not is_match(finalist, target, request) }
  }

  var matches = finalists.filter(finalist => is_match(finalist, target, request))
  if matches.is_empty() {
    return :nearest(try finalists.min_by(it => distance(it.estimate.wood(), target.wood)))
  }

  matches.sort_by(it => distance(it.estimate.wood(), target.wood))
  :matches(matches)
}

// The names of the matches. A billet that's only the nearest isn't one.
pub fn match_names(alike: Likeness?) -> Set<Text> {
  claim every name: Text {
    result.has(name)
      == (alike is some(:matches(all)) and any finalist in all { finalist.billet.name == name })
  }

  some(:matches(matches)) = alike else return Set()
  Set.of(matches.map(it => it.billet.name))
}

// Being a tenth off counts the same in density as in stiffness.
fn distance(a: Wood, b: Wood) -> F64 {
  (a.density / b.density).ln().hypot((a.stiffness / b.stiffness).ln())
}
