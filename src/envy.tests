// Two cousins and four lots. The first cousin's points are 40, 30, 20 and 10.
fn first_cousins_opinion(holders: [Size]) -> Opinion {
  scores = Scores { cousin_count: 2, lots: [[40, 25], [30, 25], [20, 25], [10, 25]] }
  opinion(scores, holders, 0, 1)
}

test "an equal share isn't envied" {
  expect first_cousins_opinion([0, 1, 1, 0]) == Opinion { own: 50, theirs: 50, envy: :content }
}

test "envy that ends without one lot names that lot" {
  expect first_cousins_opinion([1, 0, 1, 0])
    == Opinion { own: 40, theirs: 60, envy: :within_one_lot(0) }
}

test "a share that's exactly as good without one lot keeps the promise" {
  expect first_cousins_opinion([1, 1, 0, 0])
    == Opinion { own: 30, theirs: 70, envy: :within_one_lot(0) }
}

test "envy that outlasts the best lot breaks the promise" {
  expect first_cousins_opinion([1, 1, 0, 1])
    == Opinion { own: 20, theirs: 80, envy: :beyond_one_lot(0) }
  expect first_cousins_opinion([1, 1, 1, 1]).envy is :beyond_one_lot(_)
}

test "an empty share is worth nothing" {
  expect first_cousins_opinion([0, 0, 0, 0]) == Opinion { own: 100, theirs: 0, envy: :content }
}
