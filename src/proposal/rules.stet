// The rules that a proposal keeps, in the terms that the claims use. The promise itself is in
// envy.stet, and serving the most cousins is in serving.stet.
part of proposal

// Nobody is handed a lot that they gave no points to while another cousin wants it.
pub spec fn wastes_nothing(scores: Scores, holders: [Size]) -> Bool {
  every lot in 0..holders.size {
    every cousin in 0..scores.cousin_count {
      if score(scores, lot, cousin) > 0 { score(scores, lot, holders[lot]) > 0 }
    }
  }
}

// The division keeps every rule for proposals, except that it may leave a free trade.
spec fn is_sound(scores: Scores, holders: [Size]) -> Bool {
  is_division(scores, holders)
    and keeps_promise(scores, holders)
    and wastes_nothing(scores, holders)
    and serves_most(scores, holders)
}

// Every cousin's envy of every share, added up.
pub spec fn total_envy(scores: Scores, holders: [Size]) -> Int {
  range_list(0, scores.cousin_count).sum(judge => envy_felt(scores, holders, judge))
}

pub spec fn envy_felt(scores: Scores, holders: [Size], judge: Int) -> Int {
  range_list(0, scores.cousin_count).sum(holder => {
    max(worth(scores, holders, judge, holder) - worth(scores, holders, judge, judge), 0)
  })
}

// The total envy doesn't rise, and the other rules for proposals still hold.
pub spec fn is_harmless(scores: Scores, before: [Size], after: [Size]) -> Bool {
  total_envy(scores, after) <= total_envy(scores, before)
    and keeps_promise(scores, after)
    and wastes_nothing(scores, after)
    and served_count(scores, after) >= served_count(scores, before)
}

// Of the two cousins who trade, one gains and neither loses, and it harms nobody else.
pub spec fn is_free(
  scores: Scores,
  before: [Size],
  after: [Size],
  first: Int,
  second: Int,
) -> Bool {
  first_gain = worth(scores, after, first, first) - worth(scores, before, first, first)
  second_gain = worth(scores, after, second, second) - worth(scores, before, second, second)
  first_gain >= 0
    and second_gain >= 0
    and (first_gain > 0 or second_gain > 0)
    and is_harmless(scores, before, after)
}

pub spec fn with_lots_swapped(holders: [Size], lot: Int, other_lot: Int) -> [Size] {
  require 0 <= lot < holders.size, 0 <= other_lot < holders.size

  holders.with_item_at(lot, holders[other_lot]).with_item_at(other_lot, holders[lot])
}

pub spec fn with_shares_swapped(holders: [Size], first: Size, second: Size) -> [Size] {
  holders.map(holder => {
    if holder == first { second } else if holder == second { first } else { holder }
  })
}

pub spec fn is_free_lot_swap(scores: Scores, holders: [Size], lot: Int, other_lot: Int) -> Bool {
  first = holders.get(lot) else return false
  second = holders.get(other_lot) else return false
  is_free(scores, holders, with_lots_swapped(holders, lot, other_lot), first, second)
}

pub spec fn is_free_share_swap(scores: Scores, holders: [Size], first: Size, second: Size) -> Bool {
  is_free(scores, holders, with_shares_swapped(holders, first, second), first, second)
}

// No two cousins could swap one lot each, or their whole shares, for free.
pub spec fn leaves_no_free_trade(scores: Scores, holders: [Size]) -> Bool {
  (every lot in 0..holders.size {
    every other_lot in 0..lot { not is_free_lot_swap(scores, holders, lot, other_lot) }
  })
    and every first in 0..scores.cousin_count {
      every second in 0..first { not is_free_share_swap(scores, holders, first, second) }
    }
}
