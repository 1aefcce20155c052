// The first step of a proposal: the best of many attempts from random starts.
part of proposal

// The search is run from this many shuffled divisions. More would take longer and seldom do better.
const attempts = 64

// Of equally good attempts, this returns the first.
fn best_attempt(scores: Scores) -> List<Size> {
  require scores.cousin_count > 0
  claim is_division(scores, result)

  var best = attempt(scores, 0), best_rating = rate(scores, best)
  for seed in 1..attempts {
    candidate = attempt(scores, seed)
    rating = rate(scores, candidate)
    if rating.is_better_than(best_rating) { (best, best_rating) = (candidate, rating) }
  }

  best
}

// Deals the lots at random, and improves on that for as long as a simple step can.
fn attempt(scores: Scores, seed: Int) -> List<Size> {
  require scores.cousin_count > 0
  claim is_division(scores, result)

  var rng = random.new(seed)
  var holders = List<Size>()
  for _ in scores.lots { holders.push(rng.below(scores.cousin_count)) }
  loop {
    settle(scores, edit holders)
    if swap_to_raise_product(scores, edit holders) { continue }
    if not serve_one_more(scores, edit holders) { return holders }
  }
}

// Makes each swap of two lots that serves more cousins or raises the product, and returns whether
// there was one.
fn swap_to_raise_product(scores: Scores, edit holders: List<Size>) -> Bool {
  proved require is_division(scores, holders)
  claim is_division(scores, holders)

  var wanted = List<Size>()
  for lot in 0..holders.size {
    if is_wanted(scores, lot) { wanted.push(lot) }
  }

  var own = own_values(scores, holders), has_swapped = false
  for at, lot in wanted {
    points = scores.lots[lot]
    for other_lot in wanted[..at] {
      (first, second) = (holders[lot], holders[other_lot])
      if first == second { continue }
      other_points = scores.lots[other_lot]
      new_first = own[first] - points[first] + other_points[first]
      new_second = own[second] - other_points[second] + points[second]
      if not serves_more_or_raises_product(own[first], own[second], new_first, new_second) {
        continue
      }

      holders.swap(lot, other_lot)
      own[first] = new_first
      own[second] = new_second
      has_swapped = true
    }
  }

  has_swapped
}
