// Who gets each lot, by the proposal or by hand, and what each cousin thinks of that.
part of family

pub fn Family.is_divided(self) -> Bool {
  claim result == any lot in @lots { lot.holder is not none }

  @lots.size > 0 and @lots[0].holder is not none
}

// A lot is worth the points of all its keepsakes.
pub fn Family.scores(self) -> Scores {
  claim result.cousin_count == @cousins.size and result.lots.size == @lots.size
  claim every lot in 0..@lots.size {
    every cousin in 0..@cousins.size { result.lots[lot][cousin] == lot_points(@lots[lot], cousin) }
  }

  cousin_count = @cousins.size
  lots = @lots.map(lot => List.filled_by(cousin_count, cousin => Points(lot.points(cousin))))
  Scores { cousin_count, lots }
}

pub fn Family.holders(self) -> List<Size> {
  require @is_divided()
  claim result.size == @lots.size
  claim every lot in 0..@lots.size { @lots[lot].holder == result[lot] }

  @lots.map(lot => lot.holder else panic("every lot has a holder"))
}

pub spec fn has_same_keepsakes(before: [Lot], after: [Lot]) -> Bool {
  before.size == after.size
    and every lot in 0..before.size { before[lot].keepsakes == after[lot].keepsakes }
}

// Replaces any division with the program's own proposal.
pub fn Family.divide(edit self) {
  claim succeeds
    == (@cousins.size > 0
      and every cousin in 0..@cousins.size { points_spent(@lots, cousin) == 100 })
  claim if succeeds {
    @is_divided() and keeps_promise((old self).scores(), @holders())
  }

  claim if succeeds { proposal.wastes_nothing((old self).scores(), @holders()) }
  claim if succeeds { serving.serves_most((old self).scores(), @holders()) }
  claim if succeeds {
    proposal.leaves_no_free_trade((old self).scores(), @holders())
  }

  claim has_same_keepsakes(old @lots, @lots)

  if @cousins.is_empty() { fail Refusal.no_cousins }
  for cousin, name in @cousins {
    left = @points_left(cousin)
    if left > 0 { fail Refusal.points_unspent(name, left) }
  }

  holders = proposal.propose(@scores())
  @lots = List.filled_by(@lots.size, lot => Lot { ..@lots[lot], holder: holders[lot] })
}

// Hands a whole lot to a cousin, even if that breaks the promise.
pub fn Family.give(edit self, lot: Size, cousin: Size) {
  require @is_divided(), lot < @lots.size, cousin < @cousins.size
  claim @lots == (old @lots).with_item_at(lot, Lot { ..(old @lots)[lot], holder: cousin })

  @lots[lot].holder = cousin
}

// Exchanges the holders of two whole lots, even if that breaks the promise.
pub fn Family.swap(edit self, first: Size, second: Size) {
  require first < @lots.size, second < @lots.size
  claim has_same_keepsakes(old @lots, @lots)
  claim every lot in 0..@lots.size {
    source = if lot == first { second } else if lot == second { first } else { lot }
    @lots[lot].holder == (old @lots)[source].holder
  }

  (@lots[first].holder, @lots[second].holder) = (@lots[second].holder, @lots[first].holder)
}

// Returns how each cousin sees each share, as `result[judge][holder]`, or nothing if the lots
// aren't divided.
pub fn Family.opinions(self) -> List<List<Opinion>> {
  claim result.size == if @is_divided() { @cousins.size } else { 0 }
  claim every judge in 0..result.size {
    result[judge].size == @cousins.size and every holder in 0..@cousins.size {
      is_accurate(result[judge][holder], @scores(), @holders(), judge, holder)
    }
  }

  // A broken promise is always pointed out, and there are no false alarms.
  claim every judge in 0..result.size {
    every holder in 0..@cousins.size {
      (result[judge][holder].envy is :beyond_one_lot(_))
        == not is_fair_to(@scores(), @holders(), judge, holder)
    }
  }

  if not @is_divided() { return [] }
  (scores, holders, count) = (@scores(), @holders(), @cousins.size)
  List.filled_by(
    count,
    judge => List.filled_by(count, holder => envy.opinion(scores, holders, judge, holder)),
  )
}
