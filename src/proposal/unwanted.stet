// Dealing out the lots that nobody gave points to, and why that breaks no rule.
part of proposal

// Each lot that has no points at all goes to whoever has the fewest lots.
fn deal_unwanted(scores: Scores, edit holders: List<Size>) {
  proved require is_division(scores, holders)
  claim is_division(scores, holders) and agree_on_wanted(scores, old holders, holders)

  var counts = List.filled(scores.cousin_count, 0)
  for lot, holder in holders {
    if is_wanted(scores, lot) { counts[holder] += 1 }
  }

  for lot in 0..holders.size {
    if is_wanted(scores, lot) { continue }
    fewest = counts.find_min_by(count => count) else panic("a lot has a holder")
    holders[lot] = fewest
    counts[fewest] += 1
  }
}

// The two divisions differ only in lots that have no points at all.
spec fn agree_on_wanted(scores: Scores, first: [Size], second: [Size]) -> Bool {
  first.size == second.size and every lot in 0..first.size {
    every cousin in 0..scores.cousin_count {
      if score(scores, lot, cousin) > 0 { first[lot] == second[lot] }
    }
  }
}

// A lot that has no points adds nothing to any share, so it's never the one that ends the envy.
proof fn unwanted_lots_are_harmless(scores: Scores, before: [Size], after: [Size]) {
  require is_division(scores, before),
    is_division(scores, after),
    agree_on_wanted(scores, before, after)
  require keeps_promise(scores, before), wastes_nothing(scores, before)
  claim keeps_promise(scores, after) and wastes_nothing(scores, after)
  claim served_count(scores, after) == served_count(scores, before)

  prove every cousin in 0..scores.cousin_count {
    is_served(scores, after, cousin) == is_served(scores, before, cousin)
  } by {
    same_worth(scores, before, after, cousin, cousin)
  }
}

proof fn same_worth(scores: Scores, before: [Size], after: [Size], judge: Int, holder: Int) {
  require agree_on_wanted(scores, before, after)
  claim worth(scores, after, judge, holder) == worth(scores, before, judge, holder)
}
