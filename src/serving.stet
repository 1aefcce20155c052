// How to serve as many cousins as can be. A division serves a cousin if it gives them a lot that
// they gave points to.
import ./envy { Points, Scores, is_division, own_values, part, score, worth }

pub spec fn is_served(scores: Scores, holders: [Size], cousin: Int) -> Bool {
  worth(scores, holders, cousin, cousin) > 0
}

pub spec fn served_count(scores: Scores, holders: [Size]) -> Int {
  range_list(0, scores.cousin_count).count(cousin => is_served(scores, holders, cousin))
}

// No division at all serves more cousins, even one that breaks the promise.
pub spec fn serves_most(scores: Scores, holders: [Size]) -> Bool {
  every other: List<Size> {
    if is_division(scores, other) { served_count(scores, other) <= served_count(scores, holders) }
  }
}

data Handover { lot: Size, taker: Size }

// Serves one more cousin, or else returns false. A cousin who's left out takes a lot that they
// want, its holder takes another in its place, and so on, until a holder can spare the lot.
pub fn serve_one_more(scores: Scores, edit holders: List<Size>) -> Bool {
  proved require is_division(scores, holders)
  claim is_division(scores, holders)
  claim if not result { holders == old holders and serves_most(scores, holders) }

  // A seeker is left out, or has just one lot that they want, which another seeker could take.
  own = own_values(scores, holders)
  var is_seeker = own.map(value => value == 0)
  var gives_up: List<Handover?> = List.filled(own.size, none)
  loop {
    spec start = is_seeker
    var has_grown = false
    for lot in 0..holders.size {
      invariant if not has_grown {
        is_seeker == start and every done in 0..lot { is_dead_end(scores, holders, start, done) }
      }

      taker = find_seeker(scores.lots[lot], is_seeker) else continue
      holder = holders[lot]
      if own[holder] == 0 or scores.lots[lot][holder] < own[holder] {
        var next: Handover? = Handover { lot, taker }
        while next is some(handover) {
          holders[handover.lot] = handover.taker
          next = gives_up[handover.taker]
        }

        return true
      }

      if is_seeker[holder] { continue }
      is_seeker[holder] = true
      gives_up[holder] = Handover { lot, taker }
      has_grown = true
    }

    if not has_grown {
      proof stuck_serves_most(scores, holders, is_seeker)
      return false
    }
  }
}

// Returns a seeker who wants a lot, given everyone's points for it.
fn find_seeker(points: [Points], is_seeker: [Bool]) -> Size? {
  require points.size == is_seeker.size
  claim if result is some(cousin) { cousin < points.size }
  claim if result is none {
    every cousin in 0..points.size { not is_seeker[cousin] or points[cousin] == 0 }
  }

  for cousin, given in points {
    if given > 0 and is_seeker[cousin] { return cousin }
  }

  none
}

// If a seeker wants the lot, then it's all that serves some seeker.
spec fn is_dead_end(scores: Scores, holders: [Size], is_seeker: [Bool], lot: Int) -> Bool {
  holder = holders.get(lot) else return true
  every cousin in 0..is_seeker.size {
    if is_seeker[cousin] and score(scores, lot, cousin) > 0 {
      is_seeker.get(holder) == true
        and 0 < worth(scores, holders, holder, holder) <= score(scores, lot, holder)
    }
  }
}

// Everyone who's left out is a seeker, and no chain of handovers leads anywhere.
spec fn is_stuck(scores: Scores, holders: [Size], is_seeker: [Bool]) -> Bool {
  is_seeker.size == scores.cousin_count
    and (every cousin in 0..is_seeker.size {
      is_seeker[cousin] or is_served(scores, holders, cousin)
    })
    and every lot in 0..holders.size { is_dead_end(scores, holders, is_seeker, lot) }
}

// A lot that serves the cousin, if there is one.
spec fn serving_lot(scores: Scores, holders: [Size], cousin: Int) -> Int {
  claim if is_served(scores, holders, cousin) { part(scores, holders, cousin, cousin, result) > 0 }

  range_list(0, holders.size).find_where(lot => part(scores, holders, cousin, cousin, lot) > 0)
    else 0
}

// For a cousin whom `other` serves, this is one whom `holders` serves in their place.
spec fn stand_in(
  scores: Scores,
  holders: [Size],
  other: [Size],
  is_seeker: [Bool],
  cousin: Int,
) -> Int {
  if is_seeker.get(cousin) == true {
    holders.get(serving_lot(scores, other, cousin)) else 0
  } else {
    cousin
  }
}

// Any seeker whom another division serves has a lot that's all that serves some seeker here, and
// everyone else is served here anyway. So each has a stand-in, and no two have the same one.
proof fn stuck_serves_most(scores: Scores, holders: [Size], is_seeker: [Bool]) {
  require is_division(scores, holders), is_stuck(scores, holders, is_seeker)
  claim serves_most(scores, holders)

  prove every other: List<Size> {
    if is_division(scores, other) { served_count(scores, other) <= served_count(scores, holders) }
  } by {
    cousins = range_list(0, scores.cousin_count)
    there = cousins.filter(cousin => is_served(scores, other, cousin))
    here = cousins.filter(cousin => is_served(scores, holders, cousin))
    prove there.all_distinct(cousin => cousin)
    prove every i in 0..there.size {
      every j in 0..i {
        stand_in(scores, holders, other, is_seeker, there[i])
          != stand_in(scores, holders, other, is_seeker, there[j])
      }
    } by {
      stand_ins_differ(scores, holders, other, is_seeker, there[i], there[j])
    }

    prove every cousin in there {
      here.has(stand_in(scores, holders, other, is_seeker, cousin))
    } by {
      stand_in_is_served(scores, holders, other, is_seeker, cousin)
      found = stand_in(scores, holders, other, is_seeker, cousin)
      prove cousins[found] == found
      prove cousins.has(found)
    }

    pigeonhole(there, cousin => stand_in(scores, holders, other, is_seeker, cousin), here)
  }
}

proof fn stand_in_is_served(
  scores: Scores,
  holders: [Size],
  other: [Size],
  is_seeker: [Bool],
  cousin: Int,
) {
  require is_division(scores, holders), is_stuck(scores, holders, is_seeker)
  require 0 <= cousin < scores.cousin_count, is_served(scores, other, cousin)
  claim {
    found = stand_in(scores, holders, other, is_seeker, cousin)
    0 <= found < scores.cousin_count
      and is_served(scores, holders, found)
      and is_seeker[found] == is_seeker[cousin]
  }
}

proof fn stand_ins_differ(
  scores: Scores,
  holders: [Size],
  other: [Size],
  is_seeker: [Bool],
  first: Int,
  second: Int,
) {
  require is_division(scores, holders), is_stuck(scores, holders, is_seeker)
  require 0 <= first < scores.cousin_count, is_served(scores, other, first)
  require 0 <= second < scores.cousin_count, is_served(scores, other, second), first != second
  claim stand_in(scores, holders, other, is_seeker, first)
    != stand_in(scores, holders, other, is_seeker, second)

  two_parts(
    scores,
    holders,
    stand_in(scores, holders, other, is_seeker, first),
    serving_lot(scores, other, first),
    serving_lot(scores, other, second),
  )
}

// A share is worth at least as much as any two of its lots.
proof fn two_parts(scores: Scores, holders: [Size], cousin: Int, first: Int, second: Int) {
  claim first == second
    or part(scores, holders, cousin, cousin, first) + part(scores, holders, cousin, cousin, second)
      <= worth(scores, holders, cousin, cousin)
}
