// Scales the numbers on a score sheet, so that they come to exactly a hundred.
import ./envy { Points, budget }

// A number's proportion of a hundred, rounded down.
pub spec fn rounded_down(number: Int, total: Int) -> Int {
  if total > 0 { number * 100 / total } else { 0 }
}

pub spec fn remainder(number: Int, total: Int) -> Int {
  number * 100 - rounded_down(number, total) * total
}

// `positions` says how far down the sheet each number's keepsake was sent out.
pub fn to_budget(numbers: [Points], positions: [Size]) -> List<Points> {
  proved require numbers.sum() > 0 and positions.size == numbers.size
  claim result.size == numbers.size and result.sum() == 100

  // Each gets its proportion, rounded down, and at most one of the points that are left over.
  claim every row in 0..numbers.size {
    0 <= result[row] - rounded_down(numbers[row], numbers.sum()) <= 1
  }

  // Those go to the largest remainders, and on a tie to the one that's earlier on the sheet.
  claim every raised in 0..numbers.size {
    every other in 0..numbers.size {
      total = numbers.sum()
      if result[raised] > rounded_down(numbers[raised], total)
          and result[other] == rounded_down(numbers[other], total) {
        remainder(numbers[raised], total) > remainder(numbers[other], total)
          or (remainder(numbers[raised], total) == remainder(numbers[other], total)
            and positions[raised] <= positions[other])
      }
    }
  }

  // Nobody is given points on what they didn't want, and a hundred that's well spent is left alone.
  claim every row in 0..numbers.size {
    if numbers[row] == 0 { result[row] == 0 }
  }

  claim if numbers.sum() == 100 { result == numbers }

  total = numbers.sum(number => Int(number))
  floors = numbers.map(number => number * budget / total)
  remainders = numbers.map(number => number * budget % total)
  proof nothing_is_lost(numbers, total, floors, remainders)

  extra = spare_points(remainders, positions, total, budget - floors.sum())
  scaled = List.filled_by(numbers.size, row => Points(floors[row] + extra[row]))
  scaled
}

// Returns 1 for the rows with the `count` largest remainders, and 0 for the rest.
fn spare_points(remainders: [Int], positions: [Size], total: Int, count: Int) -> List<Int> {
  proved require positions.size == remainders.size
  proved require total > 0 and remainders.sum() == count * total
  proved require every each in remainders { 0 <= each < total }
  claim result.size == remainders.size and result.sum() == count
  claim every row in 0..result.size {
    result[row] == 0 or (result[row] == 1 and remainders[row] > 0)
  }

  claim is_in_order(remainders, positions, result)

  // Once a row has had its point, it's owed less than nothing.
  var owed = copy remainders, extra = List.filled(remainders.size, 0)
  for given in 0..count {
    invariant extra.sum() == given and owed.sum() == (count - given) * total
    invariant every row in 0..extra.size {
      (extra[row] == 0 and owed[row] == remainders[row])
        or (extra[row] == 1 and owed[row] < 0 and remainders[row] > 0)
    }

    turns = List.filled_by(owed.size, row => (-owed[row], positions[row]))
    row = turns.find_min_by(turn => turn) else panic("there's a number")
    extra[row] = 1
    owed[row] -= total
  }

  extra
}

spec fn is_in_order(remainders: [Int], positions: [Size], extra: [Int]) -> Bool {
  extra.size == remainders.size and positions.size == extra.size and every raised in 0..extra.size {
    every other in 0..extra.size {
      if extra[raised] == 1 and extra[other] == 0 {
        remainders[raised] > remainders[other]
          or (remainders[raised] == remainders[other] and positions[raised] <= positions[other])
      }
    }
  }
}

proof fn nothing_is_lost(numbers: [Points], total: Int, floors: [Int], remainders: [Int]) {
  require floors.size == numbers.size, remainders.size == numbers.size
  require every row in 0..numbers.size {
    floors[row] * total + remainders[row] == numbers[row] * 100
  }

  claim floors.sum() * total + remainders.sum() == numbers.sum() * 100

  last = numbers.size - 1
  if last >= 0 {
    nothing_is_lost(numbers[..last], total, floors[..last], remainders[..last])
  }
}
