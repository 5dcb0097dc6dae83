// The shortlist, and which of its places can't be told apart.
import time { Date }
import ./assessment { Assessment, Hold, Request, is_suitable, qualifies }
import ./billets { Billet }
import ./wood { Estimate, Target, Wood }

pub data Finalist { billet: Billet, estimate: Estimate }

// The finalists are in order, lightest first. The others stay in the stock's order.
pub data Shortlist { finalists: List<Finalist>, left_out: List<Assessment> }

// `holds` has the billets that aren't free for this instrument, by name.
pub fn shortlist(
  stock: [Billet],
  holds: Map<Text, Hold>,
  request: Request,
  target: Target?,
  today: Date,
) -> Shortlist {
  claim every finalist in result.finalists { not holds.has(finalist.billet.name) }
  claim every finalist in result.finalists { is_suitable(finalist.billet, request, today) }
  claim every finalist in result.finalists {
    identical(assessment.estimate(finalist.billet, request, target), some(finalist.estimate))
  }

  claim every other in result.left_out {
    holds.has(other.billet.name) or not qualifies(other.billet, request, target, today)
  }

  claim every other in result.left_out {
    identical(
      other,
      assessment.assess(other.billet, holds.get(other.billet.name), request, target, today),
    )
  }

  // No billet is lost, made up or shown twice.
  claim is_permutation(
    result.finalists.map(it => it.billet) + result.left_out.map(it => it.billet),
    stock,
  )
  claim every later in 0..result.finalists.size {
    every earlier in 0..later {
      result.finalists[earlier].estimate.weight.best <= result.finalists[later].estimate.weight.best
    }
  }

  var finalists = List<Finalist>(), left_out = List<Assessment>()
  for at, billet in stock {
    invariant is_permutation(
      finalists.map(it => it.billet) + left_out.map(it => it.billet),
      stock[..at],
    )

    found = assessment.assess(billet, holds.get(billet.name), request, target, today)
    if found.standing() == :listed and found.estimate is some(estimate) {
      finalists.push(Finalist { billet, estimate })
    } else {
      left_out.push(found)
    }
  }

  finalists.sort_by(finalist => finalist.estimate.weight.best)
  Shortlist { finalists, left_out }
}

// The brief's rule, for the finalists at two positions.
spec fn are_too_close(finalists: [Finalist], a: Int, b: Int) -> Bool {
  a != b
    and finalists.get(a) is some(first)
    and finalists.get(b) is some(second)
    and first.estimate.weight.overlaps(second.estimate.weight)
}

// The positions of the finalists that are too close to call against the one at `at`. These needn't
// be its neighbors, since a wide range can reach past a narrow one.
pub fn rivals(finalists: [Finalist], at: Size) -> List<Size> {
  require at < finalists.size
  claim every other in 0..finalists.size {
    result.has(other)
      == (other != at and finalists[at].estimate.weight.overlaps(finalists[other].estimate.weight))
  }

  claim every other in result { other < finalists.size }
  claim result == range_list(0, finalists.size).filter(other => are_too_close(finalists, at, other))

  var found = List<Size>()
  for other, finalist in finalists {
    if other != at and finalists[at].estimate.weight.overlaps(finalist.estimate.weight) {
      found.push(other)
    }
  }

  found
}

// What the page shows of the rivals: the name of each one, once, in the list's order.
pub fn rival_names(finalists: [Finalist], at: Size) -> List<Text> {
  require at < finalists.size
  claim result
    == range_list(0, finalists.size)
      .filter(other => are_too_close(finalists, at, other))
      .map(other => finalists[other].billet.name)

  rivals(finalists, at).map(other => finalists[other].billet.name)
}

// A maker can trust an order that isn't marked. Whatever the two tops really weigh, within their
// ranges, the one that was estimated to be lighter is lighter.
pub proof fn unmarked_order_holds(
  finalists: [Finalist],
  a: Size,
  b: Size,
  real_a: F64,
  real_b: F64,
) {
  require a < finalists.size and b < finalists.size and a != b
  require finalists[a].estimate.weight.best <= finalists[b].estimate.weight.best
  require finalists[a].estimate.weight.has(real_a) and finalists[b].estimate.weight.has(real_b)
  claim rivals(finalists, a).has(b) == rivals(finalists, b).has(a)
  claim rivals(finalists, a).has(b) or real_a < real_b
}

// The same, as the page puts it. A finalist is only called clear of the others, or left unnamed
// beside the lightest, if no measuring error could change their order.
pub proof fn unnamed_order_holds(
  finalists: [Finalist],
  a: Size,
  b: Size,
  real_a: F64,
  real_b: F64,
) {
  require a < finalists.size and b < finalists.size and a != b
  require finalists[a].estimate.weight.best <= finalists[b].estimate.weight.best
  require finalists[a].estimate.weight.has(real_a) and finalists[b].estimate.weight.has(real_b)
  claim real_a < real_b
    or (rival_names(finalists, a).has(finalists[b].billet.name)
      and rival_names(finalists, b).has(finalists[a].billet.name))
}
