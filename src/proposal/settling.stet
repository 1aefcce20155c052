// The second step of a proposal. It hands lots over for as long as that gives more cousins
// something that they want, or raises the product of what they think their own shares are worth.
// Once no lot can be handed over in that way, the promise holds, as `settled_is_fair` shows.
part of proposal

// Makes any division into a sound one.
fn settle_and_serve(scores: Scores, edit holders: List<Size>) {
  proved require is_division(scores, holders)
  claim is_sound(scores, holders)

  loop {
    settle(scores, edit holders)
    if not serve_one_more(scores, edit holders) { break }
  }

  proof settled_keeps_promise(scores, holders)
  proof settled_wastes_nothing(scores, holders)
}

// Hands lots over for as long as that serves more cousins or raises the product.
fn settle(scores: Scores, edit holders: List<Size>) {
  proved require is_division(scores, holders)
  claim is_division(scores, holders) and is_settled(scores, holders)

  loop {
    spec start = holders
    var own = own_values(scores, holders), has_moved = false
    for lot in 0..holders.size {
      invariant if not has_moved {
        holders == start
          and (every cousin in 0..own.size { own[cousin] == worth(scores, start, cousin, cousin) })
          and every done in 0..lot { stays(scores, start, done) }
      }

      giver = holders[lot]
      taker = find_taker(scores.lots[lot], own, giver) else continue
      holders[lot] = taker
      own[giver] -= scores.lots[lot][giver]
      own[taker] += scores.lots[lot][taker]
      has_moved = true
    }

    if not has_moved { return }
  }
}

// Returns a cousin whom `settle` should hand a lot to, given everyone's points for it.
fn find_taker(points: [envy.Points], own: [Int], giver: Size) -> Size? {
  require points.size == own.size and giver < own.size
  claim if result is some(taker) { taker < own.size }
  claim if result is none {
    every taker in 0..own.size {
      taker == giver or cannot_raise_product(own[taker], own[giver], points[taker], points[giver])
    }
  }

  for taker, value in own {
    if taker == giver { continue }
    if serves_more_or_raises_product(
      value,
      own[giver],
      value + points[taker],
      own[giver] - points[giver],
    ) {
      return taker
    }
  }

  none
}

// Compares what two cousins' shares are worth to them before and after a trade. The product only
// counts if as many of them are served as before. Each trade that passes raises the same measure
// for the whole family, so the search can't go round in a circle.
fn serves_more_or_raises_product(first: Int, second: Int, new_first: Int, new_second: Int) -> Bool {
  served = Int(first > 0) + Int(second > 0)
  new_served = Int(new_first > 0) + Int(new_second > 0)
  if served != new_served { return new_served > served }
  max(new_first, 1) * max(new_second, 1) > max(first, 1) * max(second, 1)
}

// What follows if `settle` doesn't hand over a lot that's worth `gained` to the taker and `lost` to
// the giver.
spec fn cannot_raise_product(taker_has: Int, giver_has: Int, gained: Int, lost: Int) -> Bool {
  if taker_has >= 0 and giver_has >= lost and gained > 0 {
    lost > 0 and gained * giver_has <= lost * (taker_has + gained)
  }
}

spec fn stays(scores: Scores, holders: [Size], lot: Int) -> Bool {
  giver = holders.get(lot) else return true
  every taker in 0..scores.cousin_count {
    taker == giver
      or cannot_raise_product(
        worth(scores, holders, taker, taker),
        worth(scores, holders, giver, giver),
        score(scores, lot, taker),
        score(scores, lot, giver),
      )
  }
}

spec fn is_settled(scores: Scores, holders: [Size]) -> Bool {
  every lot in 0..holders.size { stays(scores, holders, lot) }
}

proof fn settled_keeps_promise(scores: Scores, holders: [Size]) {
  require is_division(scores, holders), is_settled(scores, holders)
  claim keeps_promise(scores, holders)

  prove every judge in 0..scores.cousin_count {
    every holder in 0..scores.cousin_count { is_fair_to(scores, holders, judge, holder) }
  } by {
    settled_is_fair(scores, holders, judge, holder)
  }
}

proof fn settled_wastes_nothing(scores: Scores, holders: [Size]) {
  require is_division(scores, holders), is_settled(scores, holders)
  claim wastes_nothing(scores, holders)

  prove every cousin in 0..scores.cousin_count { worth(scores, holders, cousin, cousin) >= 0 }
}

// Suppose that the envy outlasted the removal of any one lot. Then `own + gained < theirs` for each
// lot in the share, and as it stays where it is, `gained * held <= lost * (theirs - 1)`. Summing
// over the share gives `theirs * held <= held * (theirs - 1)`, which needs `held` to be 0.
proof fn settled_is_fair(scores: Scores, holders: [Size], judge: Int, holder: Int) {
  require is_division(scores, holders), is_settled(scores, holders)
  require 0 <= judge < scores.cousin_count, 0 <= holder < scores.cousin_count
  claim is_fair_to(scores, holders, judge, holder)

  if not is_fair_to(scores, holders, judge, holder) {
    lots = range_list(0, holders.size)
    theirs = worth(scores, holders, judge, holder)
    held = worth(scores, holders, holder, holder)
    prove worth(scores, holders, judge, judge) >= 0
    prove every lot in lots { part(scores, holders, holder, holder, lot) <= held }
    prove every lot in lots {
      held * part(scores, holders, judge, holder, lot)
        <= (theirs - 1) * part(scores, holders, holder, holder, lot)
    }

    sum_le(
      lots,
      lot => held * part(scores, holders, judge, holder, lot),
      lot => (theirs - 1) * part(scores, holders, holder, holder, lot),
    )

    // The left sum is `held * theirs`.
    worth_scaled(scores, holders, judge, holder, held)

    // The right sum is `(theirs - 1) * held`.
    worth_scaled(scores, holders, holder, holder, theirs - 1)

    // That leaves a share that's worth nothing to its holder, who'd have handed over any lot in it
    // that the judge wants.
    prove held == 0
    prove every lot in lots { part(scores, holders, judge, holder, lot) == 0 }
  }
}

proof fn worth_scaled(scores: Scores, holders: [Size], judge: Int, holder: Int, factor: Int) {
  claim range_list(0, holders.size).sum(lot => factor * part(scores, holders, judge, holder, lot))
    == factor * worth(scores, holders, judge, holder)
}
