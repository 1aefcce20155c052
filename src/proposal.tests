import ./envy { Points }

// Takes a row of points for each cousin, as they would write them down.
fn scores_of(cousins: [List<Points>]) -> Scores {
  lots = List.filled_by(cousins[0].size, lot => cousins.map(points => points[lot]))
  Scores { cousin_count: cousins.size, lots }
}

// Each cousin spends a hundred points in random lumps, so that many lots get none.
fn random_scores(seed: Int, cousin_count: Size, lot_count: Size) -> Scores {
  var rng = random.new(seed), cousins = List<List<Points>>()
  for _ in 0..cousin_count {
    var points = List.filled(lot_count, Points(0)), left = 100
    while left > 0 {
      lump = 1 + rng.below(min(left, 30))
      points[rng.below(lot_count)] += lump
      left -= lump
    }

    cousins.push(points)
  }

  scores_of(cousins)
}

// A plain model, from the spec's words: the judge's points for each lot in a share.
fn share(scores: Scores, holders: [Size], judge: Size, holder: Size) -> List<Int> {
  var points = List<Int>()
  for lot, found in holders {
    if found == holder { points.push(scores.lots[lot][judge]) }
  }

  points
}

// Returns the most envy that anyone feels, with or without the best lot of the envied share.
fn worst_envy(scores: Scores, holders: [Size], removes_one: Bool) -> Int {
  var worst = 0
  for judge in 0..scores.cousin_count {
    for holder in 0..scores.cousin_count {
      theirs = share(scores, holders, judge, holder)
      removed = if removes_one { theirs.max() else 0 } else { 0 }
      worst = max(worst, theirs.sum() - removed - share(scores, holders, judge, judge).sum())
    }
  }

  worst
}

test "cousins who want different things each get them" {
  expect propose(scores_of([[80, 10, 10], [10, 10, 80], [10, 80, 10]])) == [0, 2, 1]
}

test "it finds a division with no envy where taking turns wouldn't" {
  // By turns, the first cousin would take the first lot, and the second would envy them.
  expect propose(scores_of([[40, 30, 30], [70, 15, 15]])) == [1, 0, 0]
}

test "cousins with the same points get equal shares" {
  scores = scores_of([[30, 30, 20, 10, 10], [30, 30, 20, 10, 10]])
  expect worst_envy(scores, propose(scores), removes_one: false) == 0
}

test "when everyone wants just the one portrait, the others get the rest" {
  holders = propose(scores_of([[100, 0, 0], [100, 0, 0], [100, 0, 0]]))
  expect holders.sorted() == [0, 1, 2]
}

test "leaving nobody with nothing comes before having less envy" {
  // If the first cousin went without, only they would be envious, and by less in all.
  expect propose(scores_of([[100, 0, 0], [90, 10, 0], [0, 90, 10]])) == [0, 1, 2]
}

test "two cousins swap their whole shares if one gains and the other is as well off" {
  scores = scores_of([[20, 15, 25, 40], [30, 30, 5, 35], [20, 35, 10, 35]])
  expect propose(scores) == [0, 2, 0, 1]
  expect worst_envy(scores, propose(scores), removes_one: false) == 0
}

test "two cousins swap one lot each if one gains and the other is as well off" {
  scores = scores_of([[50, 0, 50], [16, 47, 37]])
  expect propose(scores) == [0, 1, 1]
  expect worst_envy(scores, propose(scores), removes_one: false) == 0
}

test "lots that nobody wants even out the number of lots" {
  expect propose(scores_of([[50, 50, 0, 0, 0, 0], [0, 0, 100, 0, 0, 0]])) == [0, 0, 1, 1, 0, 1]
}

test "it copes with one cousin, no lots, no points, and more cousins than lots" {
  expect propose(scores_of([[60, 40]])) == [0, 0]
  expect propose(scores_of([[], []])).is_empty()
  expect propose(scores_of([[0, 0], [0, 0]])) == [0, 1]
  expect propose(scores_of([[100], [100], [100]])).size == 1
}

type CousinCount = Int where 1 <= it <= 6
type LotCount = Int where 1 <= it <= 14

test "the search ends, and a plain model agrees that it keeps the promise" (
  seed: Int,
  cousins: CousinCount,
  lots: LotCount,
) {
  scores = random_scores(seed, cousins, lots)
  holders = propose(scores)
  expect holders.size == lots and holders.all(holder => holder < cousins)
  expect worst_envy(scores, holders, removes_one: true) == 0
  expect is_dealt_evenly(scores, holders)
  expect propose(scores) == holders
}

fn can_avoid_envy(scores: Scores) -> Bool {
  count = scores.cousin_count
  for code in 0..count.pow(scores.lots.size) {
    holders = List.filled_by(scores.lots.size, lot => Size(code / count.pow(lot) % count))
    if worst_envy(scores, holders, removes_one: false) == 0 { return true }
  }

  false
}

// The search doesn't promise this, but a change that made it much worse should be noticed.
test "it nearly always avoids envy altogether where that can be done" {
  var possible = 0, found = 0
  for seed in 0..100 {
    scores = random_scores(seed, 3, 6)
    if can_avoid_envy(scores) { possible += 1 }
    if worst_envy(scores, propose(scores), removes_one: false) == 0 { found += 1 }
  }

  expect possible >= 50 and found * 10 >= possible * 9
}

// Nobody could have taken a lot that has no points off its holder, and still had fewer lots.
fn is_dealt_evenly(scores: Scores, holders: [Size]) -> Bool {
  counts = List.filled_by(scores.cousin_count, cousin => holders.count(holder => holder == cousin))
  for lot, holder in holders {
    if scores.lots[lot].sum() == 0 and counts.any(count => count + 1 < counts[holder]) {
      return false
    }
  }

  true
}

test "a lot that nobody wants goes to whoever has the fewest once the envy is eased" {
  scores = scores_of([[3, 0, 0, 0, 16, 17, 6, 0, 58, 0], [2, 0, 0, 11, 0, 0, 1, 0, 51, 35]])
  expect is_dealt_evenly(scores, propose(scores))
}

test "nobody is left with only what nobody wants, though it takes some envy" {
  scores = scores_of([[44, 0, 56, 0, 0], [0, 0, 0, 0, 100], [18, 82, 0, 0, 0], [0, 42, 0, 0, 58]])
  holders = propose(scores)
  expect holders[..3] == [2, 3, 0] and holders[4] == 1
  expect opinion(scores, holders, 2, 3).envy is :within_one_lot(_)
  expect opinion(scores, holders, 3, 1).envy is :within_one_lot(_)
  expect worst_envy(scores, holders, removes_one: true) == 0
}

test "everyone gets something that they want, though it takes a long chain of second choices" {
  scores = scores_of([
    [0, 0, 0, 0, 80, 20],
    [0, 0, 5, 90, 5, 0],
    [0, 0, 100, 0, 0, 0],
    [70, 10, 20, 0, 0, 0],
    [0, 35, 0, 65, 0, 0],
    [0, 100, 0, 0, 0, 0],
  ])
  expect propose(scores) == [3, 5, 2, 4, 1, 0]
}

// Each cousin wants one to three things, so that some are easily left out.
fn sparse_scores(seed: Int, cousin_count: Size, lot_count: Size) -> Scores {
  var rng = random.new(seed), cousins = List<List<Points>>()
  for _ in 0..cousin_count {
    var points = List.filled(lot_count, Points(0)), left = 100
    for _ in 0..rng.below(3) {
      lump = rng.below(left)
      points[rng.below(lot_count)] += lump
      left -= lump
    }

    points[rng.below(lot_count)] += left
    cousins.push(points)
  }

  scores_of(cousins)
}

// A plain model, which calls none of the program's code. It lists each group of cousins, as bits,
// who can all have a lot that they gave points to, and returns the size of the largest.
fn most_that_can_be_served(scores: Scores) -> Int {
  var groups = Set.of([0])
  for points in scores.lots {
    for group in groups.keys() {
      for cousin, given in points {
        if given > 0 { groups.add(group | (1 << cousin)) }
      }
    }
  }

  groups.map(group => group.to_radix(2, 1).count("1")).max() else 0
}

test "in families of twelve, no division gives more cousins something that they want" {
  // Only a few in a hundred need a chain of trades, so it takes many to meet one.
  scores = sparse_scores(each(0..150), 12, each(9, 12, 20))
  holders = propose(scores)
  served = List.filled_by(12, cousin => share(scores, holders, cousin, cousin).sum() > 0)
  expect served.count(is_served => is_served) == most_that_can_be_served(scores)
  expect worst_envy(scores, holders, removes_one: true) == 0
}

// This begins a plain model of a free trade, as NOTES.md defines one. It returns what each cousin
// thinks of each share.
fn valuations(scores: Scores, holders: [Size]) -> List<List<Int>> {
  count = scores.cousin_count
  List.filled_by(
    count,
    judge => List.filled_by(count, holder => share(scores, holders, judge, holder).sum()),
  )
}

fn summed_envy(values: [List<Int>]) -> Int {
  var total = 0
  for judge, row in values { total += row.sum(theirs => max(theirs - row[judge], 0)) }
  total
}

// Returns each division that a swap of two lots, or of two whole shares, would make.
fn trades(scores: Scores, holders: [Size]) -> List<List<Size>> {
  var found = List<List<Size>>()
  for lot, first in holders {
    for other_lot, second in holders[..lot] {
      var lots = copy holders, shares = copy holders
      lots.swap(lot, other_lot)
      for at, holder in holders {
        if holder == first { shares[at] = second }
        if holder == second { shares[at] = first }
      }

      found.push_unique(lots)
      found.push_unique(shares)
    }
  }

  found
}

fn costs_nothing(scores: Scores, before: [Size], after: [Size]) -> Bool {
  (was, now) = (valuations(scores, before), valuations(scores, after))
  gains = List.filled_by(was.size, cousin => now[cousin][cousin] - was[cousin][cousin])
  if gains.any(gain => gain < 0) or gains.sum() == 0 { return false }
  for lot, holder in after {
    if scores.lots[lot][holder] == 0 and scores.lots[lot].sum() > 0 { return false }
  }

  summed_envy(now) <= summed_envy(was) and worst_envy(scores, after, removes_one: true) == 0
}

test "a plain model finds no free trade in any proposal" {
  // Only a few in a hundred need one, so it takes many to meet them.
  (cousins, lots) = each((2, 3), (3, 4), (4, 7), (6, 9))
  scores = random_scores(each(0..150), cousins, lots)
  holders = propose(scores)
  expect trades(scores, holders).filter(after => costs_nothing(scores, holders, after)) == []
  expect is_dealt_evenly(scores, holders)
}
