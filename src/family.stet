// The table itself: the cousins, the keepsakes, everyone's points and who gets what. Keepsakes are
// kept inside their lots, and only a lot has a holder, so a tied set can't be separated. The
// changes to a table are in family/, by subject.
import unicode
import ./envy {
  Opinion, Points, Scores, budget, is_accurate, is_division, is_fair_to, keeps_promise, score,
  worth,
}
import ./proposal
import ./serving

part family/names, family/points, family/copies, family/columns, family/lots, family/sorting
part family/division

// A cell of the table: what one cousin has put down for one keepsake. `wants_copy` is none
// unless they've said.
pub data Mark { points: Points = 0, wants_copy: Bool? = none }

// It has a mark for each cousin, in their order.
pub data Keepsake { name: Name, marks: List<Mark> }

// One keepsake, or a tied set of them. The holder is the cousin who gets the originals.
pub data Lot { keepsakes: List<Keepsake>, holder: Size? = none }

// Where a keepsake is: its lot, and its position in that lot.
pub data Place { lot: Size, at: Size }

pub type Family { pub readonly cousins: List<Name> = [], pub readonly lots: List<Lot> = [] }
  claim every lot in @lots { is_complete(lot, @cousins.size) }

  // Nobody spends more than a hundred points.
  claim every cousin in 0..@cousins.size { points_spent(@lots, cousin) <= 100 }

  // Either nothing has been divided yet, or every lot goes to exactly one of the cousins.
  claim (every lot in @lots { lot.holder is none })
    or every lot in @lots { lot.holder is some(holder) and holder < @cousins.size }

  // A change that's refused changes nothing.
  claim every method {
    if fails { self == old self }
  }

  claim every method except [add_cousin, rename_cousin, remove_cousin] { @cousins == old @cousins }

  // Only these move lots, or move keepsakes into or out of them, and each says just which.
  claim every method except [add_keepsake, remove_keepsake, tie, untie, sort_by_total] {
    @lots.size == old @lots.size and every lot in 0..@lots.size {
      @lots[lot].keepsakes.size == (old @lots)[lot].keepsakes.size
    }
  }

pub type Refusal =
  | name_taken(Text)
  | over_budget(cousin: Text, most: Int)
  | no_cousins
  | points_unspent(cousin: Text, left: Int)

pub spec fn is_complete(lot: Lot, cousin_count: Int) -> Bool {
  lot.keepsakes.size > 0 and every keepsake in lot.keepsakes { keepsake.marks.size == cousin_count }
}

// Returns the lots with one keepsake replaced, and every set and holder as it was.
pub spec fn with_keepsake(lots: [Lot], place: Place, keepsake: Keepsake) -> [Lot] {
  require place.lot < lots.size and place.at < lots[place.lot].keepsakes.size

  lot = lots[place.lot]
  lots.with_item_at(place.lot, Lot {
    ..lot,
    keepsakes: lot.keepsakes.with_item_at(place.at, keepsake),
  })
}

// Returns the lots with one cell replaced.
pub spec fn with_mark(lots: [Lot], place: Place, cousin: Size, mark: Mark) -> [Lot] {
  require place.lot < lots.size and place.at < lots[place.lot].keepsakes.size
  require cousin < lots[place.lot].keepsakes[place.at].marks.size

  keepsake = lots[place.lot].keepsakes[place.at]
  with_keepsake(lots, place, Keepsake {
    ..keepsake,
    marks: keepsake.marks.with_item_at(cousin, mark),
  })
}

pub fn Family.new() -> Family { Family {} }

// Why cousins and lots from outside don't make a table.
pub table Damage | message: LogLine {
  incomplete_lot | "each lot needs a keepsake, and each keepsake a mark for each cousin"
  over_budget    | "a cousin has spent more than a hundred points"
  bad_holder     | "either no lot has a holder, or each has one who is among the cousins"
  repeated_name  | "two cousins, or two keepsakes, have the same name"
}

Damage is Shown {
  fn text(self) -> LogLine { @message }
}

pub fn Family.restore(take cousins: List<Name>, take lots: List<Lot>) -> Family {
  claim if succeeds { result.cousins == cousins and result.lots == lots }

  count = cousins.size
  for lot in lots {
    is_whole =
      lot.keepsakes.size > 0 and lot.keepsakes.all(keepsake => keepsake.marks.size == count)
    if not is_whole { fail Damage.incomplete_lot }
  }

  for cousin in 0..count {
    if spent(lots, cousin) > budget { fail Damage.over_budget }
  }

  is_undivided = lots.all(lot => lot.holder is none)
  is_divided = lots.all(lot => lot.holder is some(holder) and holder < count)
  if not is_undivided and not is_divided { fail Damage.bad_holder }

  keepsake_names = lots.flat_map(lot => lot.keepsakes.map(keepsake => keepsake.name))
  if has_repeat(cousins) or has_repeat(keepsake_names) { fail Damage.repeated_name }
  Family { cousins, lots }
}

pub fn Family.has(self, place: Place) -> Bool {
  place.lot < @lots.size and place.at < @lots[place.lot].keepsakes.size
}

pub fn Family.keepsake(self, place: Place) -> read Keepsake {
  require @has(place)

  @lots[place.lot].keepsakes[place.at]
}

// Returns the place of each keepsake, in the order of the table's rows.
pub fn Family.places(self) -> List<Place> {
  claim every place: Place { result.has(place) == @has(place) }

  var places = List<Place>()
  for lot in 0..@lots.size {
    for at in 0..@lots[lot].keepsakes.size {
      invariant every place: Place {
        places.has(place)
          == (@has(place) and (place.lot < lot or (place.lot == lot and place.at < at)))
      }

      places.push(Place { lot, at })
    }
  }

  places
}
