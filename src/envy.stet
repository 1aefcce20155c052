// Who envies whom in a division, and whether that breaks the promise. Cousins and lots are just
// positions here. A division is a list of `holders`, which names one cousin for each lot.

// Each cousin has this many points to spread.
pub const budget = 100

pub type Points = Int where 0 <= it <= budget

// `lots[lot][cousin]` is what that lot is worth to that cousin.
pub data Scores { cousin_count: Size, lots: List<List<Points>> }
  where every lot in 0..lots.size { lots[lot].size == cousin_count }

// Every lot goes to exactly one of the cousins.
pub spec fn is_division(scores: Scores, holders: [Size]) -> Bool {
  holders.size == scores.lots.size
    and every lot in 0..holders.size { holders[lot] < scores.cousin_count }
}

// What the share of `holder` is worth by the points of `judge`.
pub spec fn worth(scores: Scores, holders: [Size], judge: Int, holder: Int) -> Int {
  range_list(0, holders.size).sum(lot => part(scores, holders, judge, holder, lot))
}

// What one lot adds to that.
pub spec fn part(scores: Scores, holders: [Size], judge: Int, holder: Int, lot: Int) -> Int {
  if holders.get(lot) is some(found) and found == holder { score(scores, lot, judge) } else { 0 }
}

pub spec fn score(scores: Scores, lot: Int, cousin: Int) -> Int {
  if 0 <= lot < scores.lots.size and 0 <= cousin < scores.cousin_count {
    scores.lots[lot][cousin]
  } else {
    0
  }
}

// The promise, for two cousins: any envy disappears if one lot is removed from the envied share.
pub spec fn is_fair_to(scores: Scores, holders: [Size], judge: Int, holder: Int) -> Bool {
  own = worth(scores, holders, judge, judge)
  theirs = worth(scores, holders, judge, holder)
  theirs <= own or any lot in 0..holders.size {
    holders[lot] == holder and theirs - score(scores, lot, judge) <= own
  }
}

pub spec fn keeps_promise(scores: Scores, holders: [Size]) -> Bool {
  every judge in 0..scores.cousin_count {
    every holder in 0..scores.cousin_count { is_fair_to(scores, holders, judge, holder) }
  }
}

// Where there's envy, the case holds the lot in the envied share that the judge values most.
pub type Envy = content | within_one_lot(Size) | beyond_one_lot(Size)

// How one cousin sees another's share, beside their own.
pub data Opinion { own: Int, theirs: Int, envy: Envy }

// The lot is in the holder's share, and the judge values no other lot there more.
pub spec fn is_favorite(
  scores: Scores,
  holders: [Size],
  judge: Int,
  holder: Int,
  best: Int,
) -> Bool {
  0 <= best < holders.size and holders[best] == holder and every lot in 0..holders.size {
    if holders[lot] == holder { score(scores, lot, judge) <= score(scores, best, judge) }
  }
}

// All that the screen and the sentences about envy take from an opinion is true. Any lot that's
// named is the best in the share, so if the envy outlasts it, no other would do.
pub spec fn is_accurate(
  found: Opinion,
  scores: Scores,
  holders: [Size],
  judge: Int,
  holder: Int,
) -> Bool {
  own = worth(scores, holders, judge, judge)
  theirs = worth(scores, holders, judge, holder)
  found.own == own and found.theirs == theirs and match found.envy {
    :content => theirs <= own
    :within_one_lot(lot) => is_favorite(scores, holders, judge, holder, lot)
      and theirs > own
      and theirs - score(scores, lot, judge) <= own
    :beyond_one_lot(lot) =>
      is_favorite(scores, holders, judge, holder, lot) and theirs - score(scores, lot, judge) > own
  }
}

pub fn share_value(scores: Scores, holders: [Size], judge: Size, holder: Size) -> Int {
  proved require is_division(scores, holders) and judge < scores.cousin_count
  claim result == worth(scores, holders, judge, holder)

  var total = 0
  for lot, found in holders {
    if found == holder { total += scores.lots[lot][judge] }
  }

  total
}

// Returns what each cousin's own share is worth to them.
pub fn own_values(scores: Scores, holders: [Size]) -> List<Int> {
  proved require is_division(scores, holders)
  claim result.size == scores.cousin_count
  claim every cousin in 0..result.size { result[cousin] == worth(scores, holders, cousin, cousin) }

  List.filled_by(scores.cousin_count, cousin => share_value(scores, holders, cousin, cousin))
}

// Returns the lot in a share that the judge values most, or none if the share is empty.
pub fn favorite_lot(scores: Scores, holders: [Size], judge: Size, holder: Size) -> Size? {
  proved require is_division(scores, holders) and judge < scores.cousin_count
  claim if result is some(best) { best < holders.size and holders[best] == holder }
  claim every lot in 0..holders.size {
    if holders[lot] == holder {
      result is some(best) and score(scores, lot, judge) <= score(scores, best, judge)
    }
  }

  var favorite: Size? = none
  for lot, found in holders {
    if found != holder { continue }
    if favorite is some(best) and scores.lots[lot][judge] <= scores.lots[best][judge] { continue }
    favorite = lot
  }

  favorite
}

pub fn opinion(scores: Scores, holders: [Size], judge: Size, holder: Size) -> Opinion {
  proved require is_division(scores, holders) and judge < scores.cousin_count
  claim is_accurate(result, scores, holders, judge, holder)

  // A broken promise is always pointed out, and there are no false alarms.
  claim (result.envy is :beyond_one_lot(_)) == not is_fair_to(scores, holders, judge, holder)

  own = share_value(scores, holders, judge, judge)
  theirs = share_value(scores, holders, judge, holder)
  if theirs <= own { return Opinion { own, theirs, envy: :content } }

  best = favorite_lot(scores, holders, judge, holder) else panic("an empty share has no value")
  rest = theirs - scores.lots[best][judge]
  Opinion {
    own,
    theirs,
    envy: if rest <= own { :within_one_lot(best) } else { :beyond_one_lot(best) },
  }
}
