test to_budget {
  [2, 0, 2, 2], [0, 1, 2, 3]       => [34, 0, 33, 33]
  [2, 0, 2, 2], [3, 0, 1, 2]       => [33, 0, 34, 33]
  [100, 100, 1], [0, 1, 2]         => [50, 50, 0]
  [100, 100, 100, 1], [0, 1, 2, 3] => [33, 33, 33, 1]
  [0, 60], [0, 1]                  => [0, 100]
  [1, 2], [0, 1]                   => [33, 67]
  [45, 0, 55], [0, 1, 2]           => [45, 0, 55]
}

test "of 2,000 equal numbers, the first hundred get a point" {
  scaled = to_budget(List.filled(2000, Points(each(1, 100))), List.filled_by(2000, row => row))
  expect scaled[..100].all(points => points == 1) and scaled[100..].all(points => points == 0)
}
