// The program's own division. It hands over and swaps lots for as long as that gives more cousins
// something that they want, or raises the product of what they think their own shares are worth.
// Once no lot can be handed over in that way, the promise holds, as `settled_is_fair` shows. It
// then eases what envy is left, by trades that keep the promise and leave no more cousins out, and
// ends by making every trade that costs nobody anything.
import random
import ./envy {
  Scores, is_division, is_fair_to, keeps_promise, opinion, own_values, part, score, share_value,
  worth,
}
import ./serving { is_served, serve_one_more, served_count, serves_most }

// The search is run from this many shuffled divisions. More would take longer and seldom do better.
const attempts = 64

// Nobody is handed a lot that they gave no points to while another cousin wants it.
pub spec fn wastes_nothing(scores: Scores, holders: [Size]) -> Bool {
  every lot in 0..holders.size {
    every cousin in 0..scores.cousin_count {
      if score(scores, lot, cousin) > 0 { score(scores, lot, holders[lot]) > 0 }
    }
  }
}

// Every cousin's envy of every share, added up.
pub spec fn total_envy(scores: Scores, holders: [Size]) -> Int {
  range_list(0, scores.cousin_count).sum(judge => envy_felt(scores, holders, judge))
}

pub spec fn envy_felt(scores: Scores, holders: [Size], judge: Int) -> Int {
  range_list(0, scores.cousin_count).sum(holder => {
    max(worth(scores, holders, judge, holder) - worth(scores, holders, judge, judge), 0)
  })
}

// The total envy doesn't rise, and the other rules for proposals still hold.
pub spec fn is_harmless(scores: Scores, before: [Size], after: [Size]) -> Bool {
  total_envy(scores, after) <= total_envy(scores, before)
    and keeps_promise(scores, after)
    and wastes_nothing(scores, after)
    and served_count(scores, after) >= served_count(scores, before)
}

// Of the two cousins who trade, one gains and neither loses, and it harms nobody else.
pub spec fn is_free(
  scores: Scores,
  before: [Size],
  after: [Size],
  first: Int,
  second: Int,
) -> Bool {
  first_gain = worth(scores, after, first, first) - worth(scores, before, first, first)
  second_gain = worth(scores, after, second, second) - worth(scores, before, second, second)
  first_gain >= 0
    and second_gain >= 0
    and (first_gain > 0 or second_gain > 0)
    and is_harmless(scores, before, after)
}

pub spec fn with_lots_swapped(holders: [Size], lot: Int, other_lot: Int) -> [Size] {
  require 0 <= lot < holders.size, 0 <= other_lot < holders.size

  holders.with_item_at(lot, holders[other_lot]).with_item_at(other_lot, holders[lot])
}

pub spec fn with_shares_swapped(holders: [Size], first: Size, second: Size) -> [Size] {
  holders.map(holder => {
    if holder == first { second } else if holder == second { first } else { holder }
  })
}

pub spec fn is_free_lot_swap(scores: Scores, holders: [Size], lot: Int, other_lot: Int) -> Bool {
  first = holders.get(lot) else return false
  second = holders.get(other_lot) else return false
  is_free(scores, holders, with_lots_swapped(holders, lot, other_lot), first, second)
}

pub spec fn is_free_share_swap(scores: Scores, holders: [Size], first: Size, second: Size) -> Bool {
  is_free(scores, holders, with_shares_swapped(holders, first, second), first, second)
}

// No two cousins could swap one lot each, or their whole shares, for free.
pub spec fn leaves_no_free_trade(scores: Scores, holders: [Size]) -> Bool {
  (every lot in 0..holders.size {
    every other_lot in 0..lot { not is_free_lot_swap(scores, holders, lot, other_lot) }
  })
    and every first in 0..scores.cousin_count {
      every second in 0..first { not is_free_share_swap(scores, holders, first, second) }
    }
}

// Returns the cousin who gets each lot. The same scores always give the same division.
pub fn propose(scores: Scores) -> List<Size> {
  require scores.cousin_count > 0
  claim is_division(scores, result)
  claim keeps_promise(scores, result)
  claim wastes_nothing(scores, result)
  claim serves_most(scores, result)
  claim leaves_no_free_trade(scores, result)

  // The claims rest on the steps after the search, so the search is free to change.
  var holders = best_attempt(scores)
  settle_and_serve(scores, edit holders)
  ease_envy(scores, edit holders)
  make_free_trades(scores, edit holders)
  holders
}

// The division keeps every rule for proposals, except that it may leave a free trade.
spec fn is_sound(scores: Scores, holders: [Size]) -> Bool {
  is_division(scores, holders)
    and keeps_promise(scores, holders)
    and wastes_nothing(scores, holders)
    and serves_most(scores, holders)
}

// Makes any division into a sound one.
fn settle_and_serve(scores: Scores, edit holders: List<Size>) {
  proved require is_division(scores, holders)
  claim is_sound(scores, holders)

  loop {
    settle(scores, edit holders)
    if not serve_one_more(scores, edit holders) { break }
  }

  proof settled_keeps_promise(scores, holders)
  proof settled_wastes_nothing(scores, holders)
}

// Each step leads to a better division, so this ends.
fn ease_envy(scores: Scores, edit holders: List<Size>) {
  proved require is_sound(scores, holders)
  claim is_sound(scores, holders)

  loop {
    invariant is_sound(scores, holders)

    holders = find_less_envy(scores, holders) else return
  }
}

// Each free trade raises the sum of what the cousins think their own shares are worth, so this
// ends.
fn make_free_trades(scores: Scores, edit holders: List<Size>) {
  proved require is_sound(scores, holders)
  claim is_sound(scores, holders) and leaves_no_free_trade(scores, holders)

  loop {
    invariant is_sound(scores, holders)

    // Any trade may have changed who has the fewest lots.
    spec traded = holders
    deal_unwanted(scores, edit holders)
    proof unwanted_lots_are_harmless(scores, traded, holders)
    holders = find_free_trade(scores, holders) else return
  }
}

// Returns the division after a free trade of either kind, if there is one.
fn find_free_trade(scores: Scores, holders: [Size]) -> List<Size>? {
  proved require is_division(scores, holders)
  claim if result is some(traded) {
    is_division(scores, traded) and is_harmless(scores, holders, traded)
  } else {
    leaves_no_free_trade(scores, holders)
  }

  find_free_lot_swap(scores, holders) else find_free_share_swap(scores, holders)
}

// Of equally good attempts, this returns the first.
fn best_attempt(scores: Scores) -> List<Size> {
  require scores.cousin_count > 0
  claim is_division(scores, result)

  var best = attempt(scores, 0), best_rating = rate(scores, best)
  for seed in 1..attempts {
    candidate = attempt(scores, seed)
    rating = rate(scores, candidate)
    if rating.is_better_than(best_rating) { (best, best_rating) = (candidate, rating) }
  }

  best
}

// Deals the lots at random, and improves on that for as long as a simple step can.
fn attempt(scores: Scores, seed: Int) -> List<Size> {
  require scores.cousin_count > 0
  claim is_division(scores, result)

  var rng = random.new(seed)
  var holders = List<Size>()
  for _ in scores.lots { holders.push(rng.below(scores.cousin_count)) }
  loop {
    settle(scores, edit holders)
    if swap_to_raise_product(scores, edit holders) { continue }
    if not serve_one_more(scores, edit holders) { return holders }
  }
}

// How good a division is. `left_out` counts the cousins who get nothing that they want, and
// `log_product` is of what the others think their own shares are worth.
data Rating { left_out: Int, total_envy: Int, log_product: F64 }

// Leaving fewer out comes first, then less envy, and then a higher product.
fn Rating.is_better_than(self, other: Rating) -> Bool {
  (@left_out, @total_envy, -@log_product) < (other.left_out, other.total_envy, -other.log_product)
}

fn rate(scores: Scores, holders: [Size]) -> Rating {
  proved require is_division(scores, holders)
  claim result.left_out == scores.cousin_count - served_count(scores, holders)
  claim result.total_envy == total_envy(scores, holders)

  var left_out = 0, all_envy = 0, log_product = 0.0
  for judge in 0..scores.cousin_count {
    invariant left_out
      == judge - range_list(0, judge).count(cousin => is_served(scores, holders, cousin))
    invariant all_envy == range_list(0, judge).sum(cousin => envy_felt(scores, holders, cousin))

    var values = List.filled(scores.cousin_count, 0)
    for lot, holder in holders {
      invariant every cousin in 0..values.size {
        values[cousin] == range_list(0, lot).sum(done => part(scores, holders, judge, cousin, done))
      }

      values[holder] += scores.lots[lot][judge]
    }

    own = values[judge]
    all_envy += values.sum(theirs => max(theirs - own, 0))
    if own == 0 { left_out += 1 } else { log_product += F64(own).ln() }
  }

  Rating { left_out, total_envy: all_envy, log_product }
}

// Looks for a better division in which an envious cousin takes one lot from the share that they
// envy, perhaps for one of their own.
fn find_less_envy(scores: Scores, holders: [Size]) -> List<Size>? {
  proved require is_division(scores, holders)
  claim if result is some(eased) {
    is_division(scores, eased) and keeps_promise(scores, eased) and wastes_nothing(scores, eased)
  }

  claim if result is some(eased) { served_count(scores, eased) >= served_count(scores, holders) }

  current = rate(scores, holders)
  for lot, holder in holders {
    for judge in 0..scores.cousin_count {
      if scores.lots[lot][judge] == 0 { continue }
      if opinion(scores, holders, judge, holder).envy is :content { continue }

      var taken = copy holders
      taken[lot] = judge
      if rate(scores, taken).is_better_than(current) and is_fair_without_waste(scores, taken) {
        return taken
      }

      for offered, owner in holders {
        if owner != judge or scores.lots[offered][holder] == 0 { continue }
        var swapped = copy taken
        swapped[offered] = holder
        if rate(scores, swapped).is_better_than(current)
            and is_fair_without_waste(scores, swapped) {
          return swapped
        }
      }
    }
  }

  none
}

fn is_fair_without_waste(scores: Scores, holders: [Size]) -> Bool {
  proved require is_division(scores, holders)
  claim result == (keeps_promise(scores, holders) and wastes_nothing(scores, holders))

  for lot, holder in holders {
    if scores.lots[lot][holder] == 0 and is_wanted(scores, lot) { return false }
  }

  for judge in 0..scores.cousin_count {
    for holder in 0..scores.cousin_count {
      if opinion(scores, holders, judge, holder).envy is :beyond_one_lot(_) { return false }
    }
  }

  true
}

// Returns the division after a free swap of one lot for another, if there is one.
fn find_free_lot_swap(scores: Scores, holders: [Size]) -> List<Size>? {
  proved require is_division(scores, holders)
  claim if result is some(swapped) {
    is_division(scores, swapped) and is_harmless(scores, holders, swapped)
  } else {
    every lot in 0..holders.size {
      every other_lot in 0..lot { not is_free_lot_swap(scores, holders, lot, other_lot) }
    }
  }

  for lot, first in holders {
    for other_lot in 0..lot {
      invariant every done in 0..other_lot { not is_free_lot_swap(scores, holders, lot, done) }

      second = holders[other_lot]
      proof lot_swap_gains(scores, holders, lot, other_lot)
      first_gain = scores.lots[other_lot][first] - scores.lots[lot][first]
      second_gain = scores.lots[lot][second] - scores.lots[other_lot][second]
      if first == second or not one_gains_and_neither_loses(first_gain, second_gain) { continue }

      var swapped = copy holders
      swapped.swap(lot, other_lot)
      if is_harmless_trade(scores, holders, swapped) { return swapped }
    }
  }

  none
}

// Returns the division after a free swap of two whole shares, if there is one.
fn find_free_share_swap(scores: Scores, holders: [Size]) -> List<Size>? {
  proved require is_division(scores, holders)
  claim if result is some(swapped) {
    is_division(scores, swapped) and is_harmless(scores, holders, swapped)
  } else {
    every first in 0..scores.cousin_count {
      every second in 0..first { not is_free_share_swap(scores, holders, first, second) }
    }
  }

  own = own_values(scores, holders)
  for first in 0..scores.cousin_count {
    for second in 0..first {
      invariant every done in 0..second { not is_free_share_swap(scores, holders, first, done) }

      proof share_swap_gains(scores, holders, first, second)
      first_gain = share_value(scores, holders, first, second) - own[first]
      second_gain = share_value(scores, holders, second, first) - own[second]
      if not one_gains_and_neither_loses(first_gain, second_gain) { continue }

      swapped: List<Size> = holders.map(holder => {
        if holder == first { second } else if holder == second { first } else { holder }
      })

      if is_harmless_trade(scores, holders, swapped) { return swapped }
    }
  }

  none
}

fn one_gains_and_neither_loses(first_gain: Int, second_gain: Int) -> Bool {
  min(first_gain, second_gain) >= 0 and first_gain + second_gain > 0
}

fn is_harmless_trade(scores: Scores, before: [Size], after: [Size]) -> Bool {
  proved require is_division(scores, before) and is_division(scores, after)
  claim result == is_harmless(scores, before, after)

  (was, now) = (rate(scores, before), rate(scores, after))
  now.left_out <= was.left_out
    and now.total_envy <= was.total_envy
    and is_fair_without_waste(scores, after)
}

// The two divisions differ only in lots that have no points at all.
spec fn agree_on_wanted(scores: Scores, first: [Size], second: [Size]) -> Bool {
  first.size == second.size and every lot in 0..first.size {
    every cousin in 0..scores.cousin_count {
      if score(scores, lot, cousin) > 0 { first[lot] == second[lot] }
    }
  }
}

// Each lot that has no points at all goes to whoever has the fewest lots.
fn deal_unwanted(scores: Scores, edit holders: List<Size>) {
  proved require is_division(scores, holders)
  claim is_division(scores, holders) and agree_on_wanted(scores, old holders, holders)

  var counts = List.filled(scores.cousin_count, 0)
  for lot, holder in holders {
    if is_wanted(scores, lot) { counts[holder] += 1 }
  }

  for lot in 0..holders.size {
    if is_wanted(scores, lot) { continue }
    fewest = counts.find_min_by(count => count) else panic("a lot has a holder")
    holders[lot] = fewest
    counts[fewest] += 1
  }
}

fn is_wanted(scores: Scores, lot: Size) -> Bool { scores.lots[lot].any(points => points > 0) }

// Compares what two cousins' shares are worth to them before and after a trade. The product only
// counts if as many of them are served as before. Each trade that passes raises the same measure
// for the whole family, so the search can't go round in a circle.
fn serves_more_or_raises_product(first: Int, second: Int, new_first: Int, new_second: Int) -> Bool {
  served = Int(first > 0) + Int(second > 0)
  new_served = Int(new_first > 0) + Int(new_second > 0)
  if served != new_served { return new_served > served }
  max(new_first, 1) * max(new_second, 1) > max(first, 1) * max(second, 1)
}

// Makes each swap of two lots that serves more cousins or raises the product, and returns whether
// there was one.
fn swap_to_raise_product(scores: Scores, edit holders: List<Size>) -> Bool {
  proved require is_division(scores, holders)
  claim is_division(scores, holders)

  var wanted = List<Size>()
  for lot in 0..holders.size {
    if is_wanted(scores, lot) { wanted.push(lot) }
  }

  var own = own_values(scores, holders), has_swapped = false
  for at, lot in wanted {
    for other_lot in wanted[..at] {
      (first, second) = (holders[lot], holders[other_lot])
      if first == second { continue }
      new_first = own[first] - scores.lots[lot][first] + scores.lots[other_lot][first]
      new_second = own[second] - scores.lots[other_lot][second] + scores.lots[lot][second]
      if not serves_more_or_raises_product(own[first], own[second], new_first, new_second) {
        continue
      }

      holders.swap(lot, other_lot)
      own[first] = new_first
      own[second] = new_second
      has_swapped = true
    }
  }

  has_swapped
}

// Hands lots over for as long as that serves more cousins or raises the product.
fn settle(scores: Scores, edit holders: List<Size>) {
  proved require is_division(scores, holders)
  claim is_division(scores, holders) and is_settled(scores, holders)

  loop {
    spec start = holders
    var own = own_values(scores, holders), has_moved = false
    for lot in 0..holders.size {
      invariant if not has_moved {
        holders == start
          and (every cousin in 0..own.size { own[cousin] == worth(scores, start, cousin, cousin) })
          and every done in 0..lot { stays(scores, start, done) }
      }

      giver = holders[lot]
      taker = find_taker(scores.lots[lot], own, giver) else continue
      holders[lot] = taker
      own[giver] -= scores.lots[lot][giver]
      own[taker] += scores.lots[lot][taker]
      has_moved = true
    }

    if not has_moved { return }
  }
}

// Returns a cousin whom `settle` should hand a lot to, given everyone's points for it.
fn find_taker(points: [envy.Points], own: [Int], giver: Size) -> Size? {
  require points.size == own.size and giver < own.size
  claim if result is some(taker) { taker < own.size }
  claim if result is none {
    every taker in 0..own.size {
      taker == giver or cannot_raise_product(own[taker], own[giver], points[taker], points[giver])
    }
  }

  for taker, value in own {
    if taker == giver { continue }
    if serves_more_or_raises_product(
      value,
      own[giver],
      value + points[taker],
      own[giver] - points[giver],
    ) {
      return taker
    }
  }

  none
}

// What follows if `settle` doesn't hand over a lot that's worth `gained` to the taker and `lost` to
// the giver.
spec fn cannot_raise_product(taker_has: Int, giver_has: Int, gained: Int, lost: Int) -> Bool {
  if taker_has >= 0 and giver_has >= lost and gained > 0 {
    lost > 0 and gained * giver_has <= lost * (taker_has + gained)
  }
}

spec fn stays(scores: Scores, holders: [Size], lot: Int) -> Bool {
  giver = holders.get(lot) else return true
  every taker in 0..scores.cousin_count {
    taker == giver
      or cannot_raise_product(
        worth(scores, holders, taker, taker),
        worth(scores, holders, giver, giver),
        score(scores, lot, taker),
        score(scores, lot, giver),
      )
  }
}

spec fn is_settled(scores: Scores, holders: [Size]) -> Bool {
  every lot in 0..holders.size { stays(scores, holders, lot) }
}

proof fn settled_keeps_promise(scores: Scores, holders: [Size]) {
  require is_division(scores, holders), is_settled(scores, holders)
  claim keeps_promise(scores, holders)

  prove every judge in 0..scores.cousin_count {
    every holder in 0..scores.cousin_count { is_fair_to(scores, holders, judge, holder) }
  } by {
    settled_is_fair(scores, holders, judge, holder)
  }
}

proof fn settled_wastes_nothing(scores: Scores, holders: [Size]) {
  require is_division(scores, holders), is_settled(scores, holders)
  claim wastes_nothing(scores, holders)

  prove every cousin in 0..scores.cousin_count { worth(scores, holders, cousin, cousin) >= 0 }
}

// Suppose that the envy outlasted the removal of any one lot. Then `own + gained < theirs` for each
// lot in the share, and as it stays where it is, `gained * held <= lost * (theirs - 1)`. Summing
// over the share gives `theirs * held <= held * (theirs - 1)`, which needs `held` to be 0.
proof fn settled_is_fair(scores: Scores, holders: [Size], judge: Int, holder: Int) {
  require is_division(scores, holders), is_settled(scores, holders)
  require 0 <= judge < scores.cousin_count, 0 <= holder < scores.cousin_count
  claim is_fair_to(scores, holders, judge, holder)

  if not is_fair_to(scores, holders, judge, holder) {
    lots = range_list(0, holders.size)
    theirs = worth(scores, holders, judge, holder)
    held = worth(scores, holders, holder, holder)
    prove worth(scores, holders, judge, judge) >= 0
    prove every lot in lots { part(scores, holders, holder, holder, lot) <= held }
    prove every lot in lots {
      held * part(scores, holders, judge, holder, lot)
        <= (theirs - 1) * part(scores, holders, holder, holder, lot)
    }

    sum_le(
      lots,
      lot => held * part(scores, holders, judge, holder, lot),
      lot => (theirs - 1) * part(scores, holders, holder, holder, lot),
    )

    // The left sum is `held * theirs`.
    worth_scaled(scores, holders, judge, holder, held)

    // The right sum is `(theirs - 1) * held`.
    worth_scaled(scores, holders, holder, holder, theirs - 1)

    // That leaves a share that's worth nothing to its holder, who'd have handed over any lot in it
    // that the judge wants.
    prove held == 0
    prove every lot in lots { part(scores, holders, judge, holder, lot) == 0 }
  }
}

proof fn worth_scaled(scores: Scores, holders: [Size], judge: Int, holder: Int, factor: Int) {
  claim range_list(0, holders.size).sum(lot => factor * part(scores, holders, judge, holder, lot))
    == factor * worth(scores, holders, judge, holder)
}

// A lot that has no points adds nothing to any share, so it's never the one that ends the envy.
proof fn unwanted_lots_are_harmless(scores: Scores, before: [Size], after: [Size]) {
  require is_division(scores, before),
    is_division(scores, after),
    agree_on_wanted(scores, before, after)
  require keeps_promise(scores, before), wastes_nothing(scores, before)
  claim keeps_promise(scores, after) and wastes_nothing(scores, after)
  claim served_count(scores, after) == served_count(scores, before)

  prove every cousin in 0..scores.cousin_count {
    is_served(scores, after, cousin) == is_served(scores, before, cousin)
  } by {
    same_worth(scores, before, after, cousin, cousin)
  }
}

proof fn same_worth(scores: Scores, before: [Size], after: [Size], judge: Int, holder: Int) {
  require agree_on_wanted(scores, before, after)
  claim worth(scores, after, judge, holder) == worth(scores, before, judge, holder)
}

// Each of the two gains the other's lot, and loses their own.
proof fn lot_swap_gains(scores: Scores, holders: [Size], lot: Int, other_lot: Int) {
  require 0 <= other_lot < lot < holders.size
  claim {
    (first, second) = (holders[lot], holders[other_lot])
    swapped = with_lots_swapped(holders, lot, other_lot)
    if first == second {
      swapped == holders
    } else {
      worth(scores, swapped, first, first) - worth(scores, holders, first, first)
          == score(scores, other_lot, first) - score(scores, lot, first)
        and worth(scores, swapped, second, second) - worth(scores, holders, second, second)
          == score(scores, lot, second) - score(scores, other_lot, second)
    }
  }

  (first, second) = (holders[lot], holders[other_lot])
  halfway = holders.with_item_at(lot, second)
  handover(scores, holders, lot, second, first)
  handover(scores, holders, lot, second, second)
  handover(scores, halfway, other_lot, first, first)
  handover(scores, halfway, other_lot, first, second)
}

proof fn handover(scores: Scores, holders: [Size], lot: Int, taker: Size, cousin: Int) {
  require 0 <= lot < holders.size
  claim {
    after = holders.with_item_at(lot, taker)
    worth(scores, after, cousin, cousin) - worth(scores, holders, cousin, cousin)
      == part(scores, after, cousin, cousin, lot) - part(scores, holders, cousin, cousin, lot)
  }
}

proof fn share_swap_gains(scores: Scores, holders: [Size], first: Size, second: Size) {
  claim {
    swapped = with_shares_swapped(holders, first, second)
    worth(scores, swapped, first, first) == worth(scores, holders, first, second)
      and worth(scores, swapped, second, second) == worth(scores, holders, second, first)
  }
}
