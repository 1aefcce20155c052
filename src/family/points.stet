// One cousin's points: what they come to, and changing them a cell at a time.
part of family

pub spec fn points_for(keepsake: Keepsake, cousin: Int) -> Int {
  if keepsake.marks.get(cousin) is some(mark) { mark.points } else { 0 }
}

// One cousin's points on all of a lot's keepsakes.
pub spec fn lot_points(lot: Lot, cousin: Int) -> Int {
  claim result >= 0

  lot.keepsakes.sum(keepsake => points_for(keepsake, cousin))
}

// What one cousin has spent on all of the lots.
pub spec fn points_spent(lots: [Lot], cousin: Int) -> Int {
  lots.sum(lot => lot_points(lot, cousin))
}

pub fn Lot.points(self, cousin: Size) -> Int {
  claim result == lot_points(self, cousin)

  @keepsakes.sum(keepsake => keepsake.marks[cousin].points)
}

fn spent(lots: [Lot], cousin: Size) -> Int {
  claim result == points_spent(lots, cousin)

  lots.sum(lot => lot.points(cousin))
}

pub fn Family.points_left(self, cousin: Size) -> Int {
  require cousin < @cousins.size
  claim result == 100 - points_spent(@lots, cousin)

  budget - spent(@lots, cousin)
}

pub fn Family.set_points(edit self, place: Place, cousin: Size, points: Size) {
  require @has(place), cousin < @cousins.size

  // Points are refused just when they'd take the cousin over a hundred.
  claim succeeds
    == (points_spent(old @lots, cousin) - points_for((old self).keepsake(place), cousin) + points
      <= 100)

  // Otherwise the cell gets those points, and nothing else changes.
  claim if succeeds {
    mark = Mark { ..(old self).keepsake(place).marks[cousin], points: Points(points) }
    @lots == with_mark(old @lots, place, cousin, mark)
  }

  most = @points_left(cousin) + @keepsake(place).marks[cousin].points
  if points > most { fail Refusal.over_budget(@cousins[cousin], most) }
  @lots[place.lot].keepsakes[place.at].marks[cousin].points = Points(points)
}
