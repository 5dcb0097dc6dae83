// Which finalists are most like the favorite's wood. The lightest needn't be, and a billet can
// match the favorite's weight by being both denser and stiffer.
import ./ranking { Finalist }
import ./wood { Wood }

// Whether the measurements can't tell its density or its stiffness from the favorite's.
pub fn is_twin(finalist: Finalist, favorite: Wood) -> Bool {
  finalist.estimate.density.has(favorite.density)
    and finalist.estimate.stiffness.has(favorite.stiffness)
}

// Every twin, nearest first. If there's none, it's the one finalist that comes nearest.
pub fn most_alike(finalists: [Finalist], favorite: Wood) -> List<Finalist> {
  by_distance = finalists.sorted_by(finalist => distance(finalist.estimate.wood(), favorite))
  twins = by_distance.filter(finalist => is_twin(finalist, favorite))
  if twins.is_empty() and by_distance.first() is some(nearest) { [nearest] } else { twins }
}

// Being a tenth off counts the same in density as in stiffness.
fn distance(a: Wood, b: Wood) -> F64 {
  (a.density / b.density).ln().hypot((a.stiffness / b.stiffness).ln())
}
