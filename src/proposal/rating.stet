// How the steps compare divisions, and check one against the rules.
part of proposal

// How good a division is. `left_out` counts the cousins who get nothing that they want, and
// `log_product` is of what the others think their own shares are worth.
data Rating { left_out: Int, total_envy: Int, log_product: F64 }

// Leaving fewer out comes first, then less envy, and then a higher product.
fn Rating.is_better_than(self, other: Rating) -> Bool {
  (@left_out, @total_envy, -@log_product) < (other.left_out, other.total_envy, -other.log_product)
}

fn rate(scores: Scores, holders: [Size]) -> Rating {
  proved require is_division(scores, holders)
  claim result.left_out == scores.cousin_count - served_count(scores, holders)
  claim result.total_envy == total_envy(scores, holders)

  var left_out = 0, all_envy = 0, log_product = 0.0
  for judge in 0..scores.cousin_count {
    invariant left_out
      == judge - range_list(0, judge).count(cousin => is_served(scores, holders, cousin))
    invariant all_envy == range_list(0, judge).sum(cousin => envy_felt(scores, holders, cousin))

    var values = List.filled(scores.cousin_count, 0)
    for lot, holder in holders {
      invariant every cousin in 0..values.size {
        values[cousin] == range_list(0, lot).sum(done => part(scores, holders, judge, cousin, done))
      }

      values[holder] += scores.lots[lot][judge]
    }

    own = values[judge]
    all_envy += values.sum(theirs => max(theirs - own, 0))
    if own == 0 { left_out += 1 } else { log_product += F64(own).ln() }
  }

  Rating { left_out, total_envy: all_envy, log_product }
}

fn is_fair_without_waste(scores: Scores, holders: [Size]) -> Bool {
  proved require is_division(scores, holders)
  claim result == (keeps_promise(scores, holders) and wastes_nothing(scores, holders))

  for lot, holder in holders {
    if scores.lots[lot][holder] == 0 and is_wanted(scores, lot) { return false }
  }

  for judge in 0..scores.cousin_count {
    for holder in 0..scores.cousin_count {
      if opinion(scores, holders, judge, holder).envy is :beyond_one_lot(_) { return false }
    }
  }

  true
}

fn is_wanted(scores: Scores, lot: Size) -> Bool { scores.lots[lot].any(points => points > 0) }
