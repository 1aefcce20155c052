// Putting the most wanted lots first.
part of family

// A lot's total is every cousin's points on all of its keepsakes.
pub spec fn combined_points(lot: Lot) -> Int {
  lot.keepsakes.sum(keepsake => keepsake.marks.sum(mark => mark.points))
}

// No lot stands above one with a higher total.
pub spec fn is_most_wanted_first(lots: [Lot]) -> Bool {
  every below in 0..lots.size {
    every above in 0..below { combined_points(lots[above]) >= combined_points(lots[below]) }
  }
}

// Lots with equal totals are in the order that they had.
pub spec fn keeps_equal_lots_in_order(before: [Lot], after: [Lot]) -> Bool {
  keeps_ties(after, before, (first, second) => combined_points(first) > combined_points(second))
}

// An i128 holds the total of a lot of any size, which the proof of the sort needs.
fn Lot.combined_points(self) -> i128 {
  claim result == combined_points(self)

  @keepsakes.sum(keepsake => i128(keepsake.marks.sum(mark => Int(mark.points))))
}

pub fn Family.sort_by_total(edit self) {
  // Each lot moves whole, with its keepsakes and its holder, and none is lost or repeated.
  claim is_permutation(@lots, old @lots)
  claim is_most_wanted_first(@lots) and keeps_equal_lots_in_order(old @lots, @lots)
  claim if is_most_wanted_first(old @lots) { self == old self }

  // Nobody gains or loses by it: each share is worth what it was, to every cousin.
  claim every judge in 0..@cousins.size {
    every holder in 0..@cousins.size {
      @lots.sum(lot => if lot.holder == holder { lot_points(lot, judge) } else { 0 })
        == (old @lots).sum(lot => if lot.holder == holder { lot_points(lot, judge) } else { 0 })
    }
  }

  @lots.sort_by(lot => -lot.combined_points())
}
