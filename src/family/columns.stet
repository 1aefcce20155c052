// Changes to a whole column: adding a cousin, removing one, and replacing all of their marks.
part of family

pub fn Family.add_cousin(edit self, name: Name) {
  claim fails == (old self).has_cousin_named(name, none)
  claim if succeeds { @cousins == old @cousins + [name] }

  // Each keepsake gains an empty cell, and nothing else changes.
  claim if succeeds {
    every lot in 0..@lots.size { has_new_column((old @lots)[lot], @lots[lot]) }
  }

  @check_cousin_name(name, none)
  @lots = @lots.map(lot => lot.with_new_column(@cousins.size))
  @cousins.push(name)
}

pub spec fn has_new_column(before: Lot, after: Lot) -> Bool {
  after.holder == before.holder
    and after.keepsakes.size == before.keepsakes.size
    and every at in 0..before.keepsakes.size {
      after.keepsakes[at].name == before.keepsakes[at].name
        and after.keepsakes[at].marks
          == before.keepsakes[at].marks + [Mark { points: 0, wants_copy: none }]
    }
}

fn Lot.with_new_column(self, column: Size) -> Lot {
  proved require is_complete(self, column)
  claim is_complete(result, column + 1) and lot_points(result, column) == 0
  claim has_new_column(self, result)
  claim every cousin in 0..column { lot_points(result, cousin) == lot_points(self, cousin) }

  Lot {
    ..self,
    keepsakes: @keepsakes.map(keepsake => Keepsake {
      ..keepsake,
      marks: keepsake.marks + [Mark {}],
    }),
  }
}

// If they hold any lot, it would have nobody to go to, so this sets the division aside.
pub fn Family.remove_cousin(edit self, cousin: Size) {
  require cousin < @cousins.size
  claim @cousins == (old @cousins).without(cousin)
  claim every lot in 0..@lots.size { has_lost_column((old @lots)[lot], @lots[lot], cousin) }

  // Otherwise every lot goes to the same person as before.
  claim every lot in 0..@lots.size {
    if (old @lots).any(each => each.holder == cousin) {
      @lots[lot].holder is none
    } else {
      @holder_name(lot) == (old self).holder_name(lot)
    }
  }

  // The others keep their own points.
  claim every other in 0..cousin { points_spent(@lots, other) == points_spent(old @lots, other) }
  claim every other in cousin..@cousins.size {
    points_spent(@lots, other) == points_spent(old @lots, other + 1)
  }

  holds_a_lot = @lots.any(lot => lot.holder == cousin)
  @lots = @lots.map(lot => {
    holder = if holds_a_lot { none } else { moved_left(lot.holder, cousin) }
    lot.without_column(cousin, @cousins.size, holder)
  })

  @cousins.remove(cousin)
  prove every other in 0..@cousins.size { points_spent(@lots, other) <= 100 } by {
    source = if other < cousin { other } else { other + 1 }
    prove points_spent(@lots, other) == points_spent(old @lots, source)
  }
}

pub spec fn Family.holder_name(self, lot: Int) -> Name? {
  @cousins.get(try (try @lots.get(lot)).holder)
}

// Returns where a holder's column is, once another has been removed.
fn moved_left(holder: Size?, removed: Size) -> Size? {
  column = try holder
  if column > removed { column - 1 } else { column }
}

pub spec fn has_lost_column(before: Lot, after: Lot, column: Int) -> Bool {
  after.keepsakes.size == before.keepsakes.size and every at in 0..before.keepsakes.size {
    after.keepsakes[at].name == before.keepsakes[at].name
      and 0 <= column < before.keepsakes[at].marks.size
      and after.keepsakes[at].marks == before.keepsakes[at].marks.without(column)
  }
}

fn Lot.without_column(self, column: Size, count: Size, holder: Size?) -> Lot {
  proved require is_complete(self, count) and column < count
  claim is_complete(result, count - 1) and has_lost_column(self, result, column)
  claim result.holder == holder
  claim every cousin in 0..column { lot_points(result, cousin) == lot_points(self, cousin) }
  claim every cousin in column..count - 1 {
    lot_points(result, cousin) == lot_points(self, cousin + 1)
  }

  Lot {
    keepsakes: @keepsakes.map(keepsake => Keepsake {
      ..keepsake,
      marks: keepsake.marks[..column] + keepsake.marks[column + 1..],
    }),
    holder,
  }
}

pub fn Family.column(self, cousin: Size) -> List<Mark> {
  require cousin < @cousins.size
  claim result == column_of(@lots, cousin)

  var marks = List<Mark>()
  for lot in @lots {
    marks.extend(lot.keepsakes.map(keepsake => keepsake.marks[cousin]))
  }

  marks
}

// One cousin's marks, in the order of the table's rows.
pub spec fn column_of(lots: [Lot], cousin: Size) -> [Mark] {
  claim result.sum(mark => mark.points) == points_spent(lots, cousin)

  last = lots.last() else return []
  column_of(lots[..lots.size - 1], cousin) + lot_marks(last, cousin)
}

pub spec fn lot_marks(lot: Lot, cousin: Size) -> [Mark] {
  lot.keepsakes.map(keepsake => keepsake.marks.get(cousin) else Mark {})
}

// Replaces all of one cousin's marks at once.
pub fn Family.set_column(edit self, cousin: Size, marks: [Mark]) {
  require cousin < @cousins.size, marks.size == @column(cousin).size
  require marks.sum(mark => Int(mark.points)) == budget
  claim column_of(@lots, cousin) == marks and points_spent(@lots, cousin) == 100
  claim differs_only_for(cousin, old self, self)
  claim if marks == column_of(old @lots, cousin) { self == old self }

  var lots = List<Lot>(), row = 0
  for at, lot in @lots {
    invariant lots.size == at and row == column_of(@lots[..at], cousin).size
    invariant row <= marks.size and column_of(lots, cousin) == marks[..row]
    invariant every done in 0..at { lot_differs_only_for(cousin, @lots[done], lots[done]) }
    invariant if marks[..row] == column_of(@lots[..at], cousin) { lots == @lots[..at] }
    invariant every other in 0..@cousins.size {
      other == cousin or points_spent(lots, other) == points_spent(@lots[..at], other)
    }

    end = row + lot.keepsakes.size
    lots.push(lot.with_marks(cousin, marks[row..end], @cousins.size))
    row = end
  }

  @lots = lots
}

pub spec fn differs_only_for(cousin: Size, before: Family, after: Family) -> Bool {
  after.cousins == before.cousins
    and after.lots.size == before.lots.size
    and every lot in 0..after.lots.size {
      lot_differs_only_for(cousin, before.lots[lot], after.lots[lot])
    }
}

// The holder, the keepsakes and everyone else's marks are the same.
pub spec fn lot_differs_only_for(cousin: Size, before: Lot, after: Lot) -> Bool {
  after.holder == before.holder
    and after.keepsakes.size == before.keepsakes.size
    and every at in 0..before.keepsakes.size {
      (was, now) = (before.keepsakes[at], after.keepsakes[at])
      now.name == was.name
        and now.marks.size == was.marks.size
        and every other in 0..was.marks.size {
          other == cousin or now.marks[other] == was.marks[other]
        }
    }
}

fn Lot.with_marks(self, cousin: Size, marks: [Mark], count: Size) -> Lot {
  proved require is_complete(self, count) and cousin < count and marks.size == @keepsakes.size
  claim lot_marks(result, cousin) == marks and lot_differs_only_for(cousin, self, result)
  claim if marks == lot_marks(self, cousin) { result == self }
  claim every other in 0..count {
    other == cousin or lot_points(result, other) == lot_points(self, other)
  }

  var lot = copy self
  for at, mark in marks { lot.keepsakes[at].marks[cousin] = mark }
  lot
}
