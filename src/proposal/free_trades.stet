// The last step of a proposal. It makes every trade that costs nobody anything.
part of proposal

// Each free trade raises the sum of what the cousins think their own shares are worth, so this
// ends.
fn make_free_trades(scores: Scores, edit holders: List<Size>) {
  proved require is_sound(scores, holders)
  claim is_sound(scores, holders) and leaves_no_free_trade(scores, holders)

  loop {
    // Any trade may have changed who has the fewest lots.
    spec traded = holders
    deal_unwanted(scores, edit holders)
    proof unwanted_lots_are_harmless(scores, traded, holders)
    holders = find_free_trade(scores, holders) else return
  }
}

// Returns the division after a free trade of either kind, if there is one.
fn find_free_trade(scores: Scores, holders: [Size]) -> List<Size>? {
  proved require is_division(scores, holders)
  claim if result is some(traded) {
    is_division(scores, traded) and is_harmless(scores, holders, traded)
  } else {
    leaves_no_free_trade(scores, holders)
  }

  find_free_lot_swap(scores, holders) else find_free_share_swap(scores, holders)
}

// Returns the division after a free swap of one lot for another, if there is one.
fn find_free_lot_swap(scores: Scores, holders: [Size]) -> List<Size>? {
  proved require is_division(scores, holders)
  claim if result is some(swapped) {
    is_division(scores, swapped) and is_harmless(scores, holders, swapped)
  } else {
    every lot in 0..holders.size {
      every other_lot in 0..lot { not is_free_lot_swap(scores, holders, lot, other_lot) }
    }
  }

  for lot, first in holders {
    for other_lot in 0..lot {
      invariant every done in 0..other_lot { not is_free_lot_swap(scores, holders, lot, done) }

      second = holders[other_lot]
      proof lot_swap_gains(scores, holders, lot, other_lot)
      first_gain = scores.lots[other_lot][first] - scores.lots[lot][first]
      second_gain = scores.lots[lot][second] - scores.lots[other_lot][second]
      if first == second or not one_gains_and_neither_loses(first_gain, second_gain) { continue }

      var swapped = copy holders
      swapped.swap(lot, other_lot)
      if is_harmless_trade(scores, holders, swapped) { return swapped }
    }
  }

  none
}

// Returns the division after a free swap of two whole shares, if there is one.
fn find_free_share_swap(scores: Scores, holders: [Size]) -> List<Size>? {
  proved require is_division(scores, holders)
  claim if result is some(swapped) {
    is_division(scores, swapped) and is_harmless(scores, holders, swapped)
  } else {
    every first in 0..scores.cousin_count {
      every second in 0..first { not is_free_share_swap(scores, holders, first, second) }
    }
  }

  own = own_values(scores, holders)
  for first in 0..scores.cousin_count {
    for second in 0..first {
      invariant every done in 0..second { not is_free_share_swap(scores, holders, first, done) }

      proof share_swap_gains(scores, holders, first, second)
      first_gain = share_value(scores, holders, first, second) - own[first]
      second_gain = share_value(scores, holders, second, first) - own[second]
      if not one_gains_and_neither_loses(first_gain, second_gain) { continue }

      swapped: List<Size> = holders.map(holder => {
        if holder == first { second } else if holder == second { first } else { holder }
      })

      if is_harmless_trade(scores, holders, swapped) { return swapped }
    }
  }

  none
}

fn one_gains_and_neither_loses(first_gain: Int, second_gain: Int) -> Bool {
  min(first_gain, second_gain) >= 0 and first_gain + second_gain > 0
}

fn is_harmless_trade(scores: Scores, before: [Size], after: [Size]) -> Bool {
  proved require is_division(scores, before) and is_division(scores, after)
  claim result == is_harmless(scores, before, after)

  (was, now) = (rate(scores, before), rate(scores, after))
  now.left_out <= was.left_out
    and now.total_envy <= was.total_envy
    and is_fair_without_waste(scores, after)
}

// Each of the two gains the other's lot, and loses their own.
proof fn lot_swap_gains(scores: Scores, holders: [Size], lot: Int, other_lot: Int) {
  require 0 <= other_lot < lot < holders.size
  claim {
    (first, second) = (holders[lot], holders[other_lot])
    swapped = with_lots_swapped(holders, lot, other_lot)
    if first == second {
      swapped == holders
    } else {
      worth(scores, swapped, first, first) - worth(scores, holders, first, first)
          == score(scores, other_lot, first) - score(scores, lot, first)
        and worth(scores, swapped, second, second) - worth(scores, holders, second, second)
          == score(scores, lot, second) - score(scores, other_lot, second)
    }
  }

  (first, second) = (holders[lot], holders[other_lot])
  halfway = holders.with_item_at(lot, second)
  handover(scores, holders, lot, second, first)
  handover(scores, holders, lot, second, second)
  handover(scores, halfway, other_lot, first, first)
  handover(scores, halfway, other_lot, first, second)
}

proof fn handover(scores: Scores, holders: [Size], lot: Int, taker: Size, cousin: Int) {
  require 0 <= lot < holders.size
  claim {
    after = holders.with_item_at(lot, taker)
    worth(scores, after, cousin, cousin) - worth(scores, holders, cousin, cousin)
      == part(scores, after, cousin, cousin, lot) - part(scores, holders, cousin, cousin, lot)
  }
}

proof fn share_swap_gains(scores: Scores, holders: [Size], first: Size, second: Size) {
  claim {
    swapped = with_shares_swapped(holders, first, second)
    worth(scores, swapped, first, first) == worth(scores, holders, first, second)
      and worth(scores, swapped, second, second) == worth(scores, holders, second, first)
  }
}
