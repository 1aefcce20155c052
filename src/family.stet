// The table itself: the cousins, the keepsakes, everyone's points and who gets what. Keepsakes are
// kept inside their lots, and only a lot has a holder, so a tied set can't be separated.
import unicode
import ./envy {
  Opinion, Points, Scores, budget, is_accurate, is_division, is_fair_to, keeps_promise, score,
  worth,
}
import ./proposal
import ./serving

pub type Name = Text where is_name(it), "must be one line of text, and not blank"

// A cell of the table: what one cousin has put down for one keepsake. `wants_copy` is none
// unless they've said.
pub data Mark { points: Points = 0, wants_copy: Bool? = none }

// It has a mark for each cousin, in their order.
pub data Keepsake { name: Name, marks: List<Mark> }

// One keepsake, or a tied set of them. The holder is the cousin who gets the originals.
pub data Lot { keepsakes: List<Keepsake>, holder: Size? = none }

// Where a keepsake is: its lot, and its position in that lot.
pub data Place { lot: Size, at: Size }

pub type Family { pub readonly cousins: List<Name> = [], pub readonly lots: List<Lot> = [] }
  claim every lot in @lots { is_complete(lot, @cousins.size) }

  // Nobody spends more than a hundred points.
  claim every cousin in 0..@cousins.size { points_spent(@lots, cousin) <= 100 }

  // Either nothing has been divided yet, or every lot goes to exactly one of the cousins.
  claim (every lot in @lots { lot.holder is none })
    or every lot in @lots { lot.holder is some(holder) and holder < @cousins.size }

  // A change that's refused changes nothing.
  claim every method {
    if fails { self == old self }
  }

  claim every method except [add_cousin, rename_cousin, remove_cousin] { @cousins == old @cousins }

  // Only these move lots, or move keepsakes into or out of them, and each says just which.
  claim every method except [add_keepsake, remove_keepsake, tie, untie, sort_by_total] {
    @lots.size == old @lots.size and every lot in 0..@lots.size {
      @lots[lot].keepsakes.size == (old @lots)[lot].keepsakes.size
    }
  }

pub type Refusal =
  | name_taken(Text)
  | over_budget(cousin: Text, most: Int)
  | no_cousins
  | points_unspent(cousin: Text, left: Int)

pub spec fn is_complete(lot: Lot, cousin_count: Int) -> Bool {
  lot.keepsakes.size > 0 and every keepsake in lot.keepsakes { keepsake.marks.size == cousin_count }
}

pub spec fn points_for(keepsake: Keepsake, cousin: Int) -> Int {
  if keepsake.marks.get(cousin) is some(mark) { mark.points } else { 0 }
}

// One cousin's points on all of a lot's keepsakes.
pub spec fn lot_points(lot: Lot, cousin: Int) -> Int {
  claim result >= 0

  lot.keepsakes.sum(keepsake => points_for(keepsake, cousin))
}

// What one cousin has spent on all of the lots.
pub spec fn points_spent(lots: [Lot], cousin: Int) -> Int {
  lots.sum(lot => lot_points(lot, cousin))
}

// Returns the lots with one keepsake replaced, and every set and holder as it was.
pub spec fn with_keepsake(lots: [Lot], place: Place, keepsake: Keepsake) -> [Lot] {
  require place.lot < lots.size and place.at < lots[place.lot].keepsakes.size

  lot = lots[place.lot]
  lots.with_item_at(place.lot, Lot {
    ..lot,
    keepsakes: lot.keepsakes.with_item_at(place.at, keepsake),
  })
}

// Returns the lots with one cell replaced.
pub spec fn with_mark(lots: [Lot], place: Place, cousin: Size, mark: Mark) -> [Lot] {
  require place.lot < lots.size and place.at < lots[place.lot].keepsakes.size
  require cousin < lots[place.lot].keepsakes[place.at].marks.size

  keepsake = lots[place.lot].keepsakes[place.at]
  with_keepsake(lots, place, Keepsake {
    ..keepsake,
    marks: keepsake.marks.with_item_at(cousin, mark),
  })
}

// Names are printed, so they can't hold anything that a printer or a terminal would act on.
fn is_name(text: Str) -> Bool {
  not unicode.trim(text).is_empty() and not text.chars.any(char => char.is_unsafe_to_print())
}

fn is_same_name(first: Str, second: Str) -> Bool {
  unicode.name_key(first) == unicode.name_key(second)
}

pub fn Family.new() -> Family { Family {} }

// Why cousins and lots from outside don't make a table.
pub table Damage | message: LogLine {
  incomplete_lot | "each lot needs a keepsake, and each keepsake a mark for each cousin"
  over_budget    | "a cousin has spent more than a hundred points"
  bad_holder     | "either no lot has a holder, or each has one who is among the cousins"
  repeated_name  | "two cousins, or two keepsakes, have the same name"
}

Damage is Shown {
  fn text(self) -> LogLine { @message }
}

pub fn Family.restore(take cousins: List<Name>, take lots: List<Lot>) -> Family {
  claim if succeeds { result.cousins == cousins and result.lots == lots }

  count = cousins.size
  for lot in lots {
    is_whole =
      lot.keepsakes.size > 0 and lot.keepsakes.all(keepsake => keepsake.marks.size == count)
    if not is_whole { fail Damage.incomplete_lot }
  }

  for cousin in 0..count {
    if spent(lots, cousin) > budget { fail Damage.over_budget }
  }

  is_undivided = lots.all(lot => lot.holder is none)
  is_divided = lots.all(lot => lot.holder is some(holder) and holder < count)
  if not is_undivided and not is_divided { fail Damage.bad_holder }

  keepsake_names = lots.flat_map(lot => lot.keepsakes.map(keepsake => keepsake.name))
  if has_repeat(cousins) or has_repeat(keepsake_names) { fail Damage.repeated_name }
  Family { cousins, lots }
}

fn has_repeat(names: [Name]) -> Bool {
  Set.of(names.map(name => unicode.name_key(name))).size < names.size
}

pub fn Family.has(self, place: Place) -> Bool {
  place.lot < @lots.size and place.at < @lots[place.lot].keepsakes.size
}

pub fn Family.keepsake(self, place: Place) -> read Keepsake {
  require @has(place)

  @lots[place.lot].keepsakes[place.at]
}

// Returns the place of each keepsake, in the order of the table's rows.
pub fn Family.places(self) -> List<Place> {
  claim every place: Place { result.has(place) == @has(place) }

  var places = List<Place>()
  for lot in 0..@lots.size {
    for at in 0..@lots[lot].keepsakes.size {
      invariant every place: Place {
        places.has(place)
          == (@has(place) and (place.lot < lot or (place.lot == lot and place.at < at)))
      }

      places.push(Place { lot, at })
    }
  }

  places
}

pub fn Lot.points(self, cousin: Size) -> Int {
  claim result == lot_points(self, cousin)

  @keepsakes.sum(keepsake => keepsake.marks[cousin].points)
}

pub fn Family.points_left(self, cousin: Size) -> Int {
  require cousin < @cousins.size
  claim result == 100 - points_spent(@lots, cousin)

  budget - spent(@lots, cousin)
}

fn spent(lots: [Lot], cousin: Size) -> Int {
  claim result == points_spent(lots, cousin)

  lots.sum(lot => lot.points(cousin))
}

pub fn Family.set_points(edit self, place: Place, cousin: Size, points: Size) {
  require @has(place), cousin < @cousins.size

  // Points are refused just when they'd take the cousin over a hundred.
  claim succeeds
    == (points_spent(old @lots, cousin) - points_for((old self).keepsake(place), cousin) + points
      <= 100)
  claim if succeeds { points_for(@keepsake(place), cousin) == points }
  claim if succeeds {
    mark = Mark { ..(old self).keepsake(place).marks[cousin], points: Points(points) }
    @lots == with_mark(old @lots, place, cousin, mark)
  }

  most = @points_left(cousin) + @keepsake(place).marks[cousin].points
  if points > most { fail Refusal.over_budget(@cousins[cousin], most) }
  @lots[place.lot].keepsakes[place.at].marks[cousin].points = Points(points)
}

pub spec fn Family.has_cousin_named(self, name: Name, except: Size?) -> Bool {
  any cousin in 0..@cousins.size { except != cousin and is_same_name(name, @cousins[cousin]) }
}

// Two cousins with one name couldn't tell their packing lists apart.
fn Family.check_cousin_name(self, name: Name, except: Size?) {
  for cousin, taken in @cousins {
    if except != cousin and is_same_name(name, taken) { fail Refusal.name_taken(taken) }
  }
}

pub fn Family.add_cousin(edit self, name: Name) {
  claim fails == (old self).has_cousin_named(name, none)
  claim if succeeds { @cousins == old @cousins + [name] }

  // Each keepsake gains an empty cell, and nothing else changes.
  claim if succeeds {
    every lot in 0..@lots.size { has_new_column((old @lots)[lot], @lots[lot]) }
  }

  @check_cousin_name(name, none)
  @lots = @lots.map(lot => lot.with_new_column(@cousins.size))
  @cousins.push(name)
}

pub spec fn has_new_column(before: Lot, after: Lot) -> Bool {
  after.holder == before.holder
    and after.keepsakes.size == before.keepsakes.size
    and every at in 0..before.keepsakes.size {
      after.keepsakes[at].name == before.keepsakes[at].name
        and after.keepsakes[at].marks
          == before.keepsakes[at].marks + [Mark { points: 0, wants_copy: none }]
    }
}

fn Lot.with_new_column(self, column: Size) -> Lot {
  proved require is_complete(self, column)
  claim is_complete(result, column + 1) and lot_points(result, column) == 0
  claim has_new_column(self, result)
  claim every cousin in 0..column { lot_points(result, cousin) == lot_points(self, cousin) }

  Lot {
    ..self,
    keepsakes: @keepsakes.map(keepsake => Keepsake {
      ..keepsake,
      marks: keepsake.marks + [Mark {}],
    }),
  }
}

pub fn Family.rename_cousin(edit self, cousin: Size, name: Name) {
  require cousin < @cousins.size
  claim fails == (old self).has_cousin_named(name, cousin)
  claim if succeeds { @cousins == (old @cousins).with_item_at(cousin, name) }
  claim @lots == old @lots

  @check_cousin_name(name, cousin)
  @cousins[cousin] = name
}

pub spec fn Family.holder_name(self, lot: Int) -> Name? {
  @cousins.get(try (try @lots.get(lot)).holder)
}

// If they hold any lot, it would have nobody to go to, so this sets the division aside.
pub fn Family.remove_cousin(edit self, cousin: Size) {
  require cousin < @cousins.size
  claim @cousins == (old @cousins).without(cousin)
  claim every lot in 0..@lots.size { has_lost_column((old @lots)[lot], @lots[lot], cousin) }

  // Otherwise every lot goes to the same person as before.
  claim every lot in 0..@lots.size {
    if (old @lots).any(each => each.holder == cousin) {
      @lots[lot].holder is none
    } else {
      @holder_name(lot) == (old self).holder_name(lot)
    }
  }

  // The others keep their own points.
  claim every other in 0..cousin { points_spent(@lots, other) == points_spent(old @lots, other) }
  claim every other in cousin..@cousins.size {
    points_spent(@lots, other) == points_spent(old @lots, other + 1)
  }

  holds_a_lot = @lots.any(lot => lot.holder == cousin)
  @lots = @lots.map(lot => {
    holder = if holds_a_lot { none } else { moved_left(lot.holder, cousin) }
    lot.without_column(cousin, @cousins.size, holder)
  })

  @cousins.remove(cousin)
  prove every other in 0..@cousins.size { points_spent(@lots, other) <= 100 } by {
    source = if other < cousin { other } else { other + 1 }
    prove points_spent(@lots, other) == points_spent(old @lots, source)
  }
}

// Returns where a holder's column is, once another has been removed.
fn moved_left(holder: Size?, removed: Size) -> Size? {
  column = try holder
  if column > removed { column - 1 } else { column }
}

pub spec fn has_lost_column(before: Lot, after: Lot, column: Int) -> Bool {
  after.keepsakes.size == before.keepsakes.size and every at in 0..before.keepsakes.size {
    after.keepsakes[at].name == before.keepsakes[at].name
      and 0 <= column < before.keepsakes[at].marks.size
      and after.keepsakes[at].marks == before.keepsakes[at].marks.without(column)
  }
}

fn Lot.without_column(self, column: Size, count: Size, holder: Size?) -> Lot {
  proved require is_complete(self, count) and column < count
  claim is_complete(result, count - 1) and has_lost_column(self, result, column)
  claim result.holder == holder
  claim every cousin in 0..column { lot_points(result, cousin) == lot_points(self, cousin) }
  claim every cousin in column..count - 1 {
    lot_points(result, cousin) == lot_points(self, cousin + 1)
  }

  Lot {
    keepsakes: @keepsakes.map(keepsake => Keepsake {
      ..keepsake,
      marks: keepsake.marks[..column] + keepsake.marks[column + 1..],
    }),
    holder,
  }
}

pub spec fn Family.has_keepsake_named(self, name: Name, except: Place?) -> Bool {
  any place: Place {
    @has(place) and except != place and is_same_name(name, @keepsake(place).name)
  }
}

// Nor could whoever packs tell two keepsakes apart.
fn Family.check_keepsake_name(self, name: Name, except: Place?) {
  claim fails == @has_keepsake_named(name, except)

  for place in @places() {
    taken = @keepsake(place).name
    if except != place and is_same_name(name, taken) { fail Refusal.name_taken(taken) }
  }
}

// Adds it at the end of the table, as a lot of its own. If the rest are already divided, it goes to
// whoever has the fewest lots, as any lot with no points would.
pub fn Family.add_keepsake(edit self, name: Name) {
  claim fails == (old self).has_keepsake_named(name, none)
  claim if succeeds {
    @lots.size == old @lots.size + 1 and @lots[..@lots.size - 1] == old @lots
  }

  claim if succeeds {
    added = @lots[@lots.size - 1]
    added.keepsakes.size == 1
      and added.keepsakes[0].name == name
      and (every mark in added.keepsakes[0].marks { mark.points == 0 and mark.wants_copy is none })
      and (added.holder is not none) == (old self).is_divided()
  }

  claim if succeeds and @lots[@lots.size - 1].holder is some(holder) {
    every cousin in 0..@cousins.size {
      (old @lots).count(lot => lot.holder == holder)
        <= (old @lots).count(lot => lot.holder == cousin)
    }
  }

  @check_keepsake_name(name, none)
  keepsake = Keepsake { name, marks: List.filled(@cousins.size, Mark {}) }
  counts = List.filled_by(@cousins.size, cousin => @lots.count(lot => lot.holder == cousin))
  holder = if @is_divided() { counts.find_min_by(count => count) } else { none }
  @lots.push(Lot { keepsakes: [keepsake], holder })
}

pub fn Family.rename_keepsake(edit self, place: Place, name: Name) {
  require @has(place)
  claim fails == (old self).has_keepsake_named(name, place)
  claim if succeeds {
    @lots == with_keepsake(old @lots, place, Keepsake { ..(old self).keepsake(place), name })
  }

  @check_keepsake_name(name, place)
  @lots[place.lot].keepsakes[place.at].name = name
}

pub fn Family.remove_keepsake(edit self, place: Place) {
  require @has(place)

  // The rest of its set stays together, with the same holder.
  claim {
    lot = (old @lots)[place.lot]
    if lot.keepsakes.size == 1 {
      @lots == (old @lots).without(place.lot)
    } else {
      @lots == (old @lots).with_item_at(place.lot, Lot {
        ..lot,
        keepsakes: lot.keepsakes.without(place.at),
      })
    }
  }

  if @lots[place.lot].keepsakes.size == 1 {
    @lots.remove(place.lot)
  } else {
    @lots[place.lot].keepsakes.remove(place.at)
  }
}

// Moves all of the lot `joining` to the end of the lot `host`, and returns where that set now is.
// It goes to the host's holder.
pub fn Family.tie(edit self, host: Size, joining: Size) -> Size {
  require host < @lots.size, joining < @lots.size, host != joining
  claim @lots.size == old @lots.size - 1 and result < @lots.size
  claim @lots[result].keepsakes == (old @lots)[host].keepsakes + (old @lots)[joining].keepsakes
  claim @lots[result].holder == (old @lots)[host].holder

  // The other lots are as they were, and in the same order.
  claim @lots == (old @lots).with_item_at(host, @lots[result]).without(joining)

  @lots[host].keepsakes.extend(copy @lots[joining].keepsakes)
  @lots.remove(joining)
  if joining < host { host - 1 } else { host }
}

// Takes a keepsake out of its set, and makes it a lot of its own just below.
pub fn Family.untie(edit self, place: Place) {
  require @has(place), @lots[place.lot].keepsakes.size > 1

  // The rest of the set stays together, and both parts stay with its holder.
  claim {
    set = (old @lots)[place.lot]
    rest = Lot { ..set, keepsakes: set.keepsakes.without(place.at) }
    alone = Lot { ..set, keepsakes: [set.keepsakes[place.at]] }
    @lots == (old @lots)[..place.lot] + [rest, alone] + (old @lots)[place.lot + 1..]
  }

  keepsake = @lots[place.lot].keepsakes.remove(place.at)
  @lots.insert(place.lot + 1, Lot { keepsakes: [keepsake], holder: @lots[place.lot].holder })
}

// A lot's total is every cousin's points on all of its keepsakes.
pub spec fn combined_points(lot: Lot) -> Int {
  lot.keepsakes.sum(keepsake => keepsake.marks.sum(mark => mark.points))
}

// No lot stands above one with a higher total.
pub spec fn is_most_wanted_first(lots: [Lot]) -> Bool {
  every below in 0..lots.size {
    every above in 0..below { combined_points(lots[above]) >= combined_points(lots[below]) }
  }
}

// Lots with equal totals are in the order that they had.
pub spec fn keeps_equal_lots_in_order(before: [Lot], after: [Lot]) -> Bool {
  keeps_ties(after, before, (first, second) => combined_points(first) > combined_points(second))
}

// An i128 holds the total of a lot of any size, which the proof of the sort needs.
fn Lot.combined_points(self) -> i128 {
  claim result == combined_points(self)

  @keepsakes.sum(keepsake => i128(keepsake.marks.sum(mark => Int(mark.points))))
}

pub fn Family.sort_by_total(edit self) {
  // Each lot moves whole, with its keepsakes and its holder, and none is lost or repeated.
  claim is_permutation(@lots, old @lots)
  claim is_most_wanted_first(@lots) and keeps_equal_lots_in_order(old @lots, @lots)
  claim if is_most_wanted_first(old @lots) { self == old self }

  // Nobody gains or loses by it: each share is worth what it was, to every cousin.
  claim every judge in 0..@cousins.size {
    every holder in 0..@cousins.size {
      @lots.sum(lot => if lot.holder == holder { lot_points(lot, judge) } else { 0 })
        == (old @lots).sum(lot => if lot.holder == holder { lot_points(lot, judge) } else { 0 })
    }
  }

  @lots.sort_by(lot => -lot.combined_points())
}

pub fn Family.is_divided(self) -> Bool {
  claim result == any lot in @lots { lot.holder is not none }

  @lots.size > 0 and @lots[0].holder is not none
}

// A lot is worth the points of all its keepsakes.
pub fn Family.scores(self) -> Scores {
  claim result.cousin_count == @cousins.size and result.lots.size == @lots.size
  claim every lot in 0..@lots.size {
    every cousin in 0..@cousins.size { result.lots[lot][cousin] == lot_points(@lots[lot], cousin) }
  }

  cousin_count = @cousins.size
  lots = @lots.map(lot => List.filled_by(cousin_count, cousin => Points(lot.points(cousin))))
  Scores { cousin_count, lots }
}

pub fn Family.holders(self) -> List<Size> {
  require @is_divided()
  claim result.size == @lots.size
  claim every lot in 0..@lots.size { @lots[lot].holder == result[lot] }

  @lots.map(lot => lot.holder else panic("every lot has a holder"))
}

pub spec fn has_same_keepsakes(before: [Lot], after: [Lot]) -> Bool {
  before.size == after.size
    and every lot in 0..before.size { before[lot].keepsakes == after[lot].keepsakes }
}

// Replaces any division with the program's own proposal.
pub fn Family.divide(edit self) {
  claim succeeds
    == (@cousins.size > 0
      and every cousin in 0..@cousins.size { points_spent(@lots, cousin) == 100 })
  claim if succeeds {
    @is_divided() and keeps_promise((old self).scores(), @holders())
  }

  claim if succeeds { proposal.wastes_nothing((old self).scores(), @holders()) }
  claim if succeeds { serving.serves_most((old self).scores(), @holders()) }
  claim if succeeds {
    proposal.leaves_no_free_trade((old self).scores(), @holders())
  }

  claim has_same_keepsakes(old @lots, @lots)

  if @cousins.is_empty() { fail Refusal.no_cousins }
  for cousin, name in @cousins {
    left = @points_left(cousin)
    if left > 0 { fail Refusal.points_unspent(name, left) }
  }

  holders = proposal.propose(@scores())
  @lots = List.filled_by(@lots.size, lot => Lot { ..@lots[lot], holder: holders[lot] })
}

// Hands a whole lot to a cousin, even if that breaks the promise.
pub fn Family.give(edit self, lot: Size, cousin: Size) {
  require @is_divided(), lot < @lots.size, cousin < @cousins.size
  claim @lots == (old @lots).with_item_at(lot, Lot { ..(old @lots)[lot], holder: cousin })

  @lots[lot].holder = cousin
}

// Exchanges the holders of two whole lots, even if that breaks the promise.
pub fn Family.swap(edit self, first: Size, second: Size) {
  require first < @lots.size, second < @lots.size
  claim has_same_keepsakes(old @lots, @lots)
  claim every lot in 0..@lots.size {
    source = if lot == first { second } else if lot == second { first } else { lot }
    @lots[lot].holder == (old @lots)[source].holder
  }

  (@lots[first].holder, @lots[second].holder) = (@lots[second].holder, @lots[first].holder)
}

// Returns how each cousin sees each share, as `result[judge][holder]`, or nothing if the lots
// aren't divided.
pub fn Family.opinions(self) -> List<List<Opinion>> {
  claim result.size == if @is_divided() { @cousins.size } else { 0 }
  claim every judge in 0..result.size {
    result[judge].size == @cousins.size and every holder in 0..@cousins.size {
      result[judge][holder].theirs == worth(@scores(), @holders(), judge, holder)
        and (result[judge][holder].envy is :beyond_one_lot(_))
          == not is_fair_to(@scores(), @holders(), judge, holder)
    }
  }

  claim every judge in 0..result.size {
    every holder in 0..@cousins.size {
      is_accurate(result[judge][holder], @scores(), @holders(), judge, holder)
    }
  }

  if not @is_divided() { return [] }
  (scores, holders, count) = (@scores(), @holders(), @cousins.size)
  List.filled_by(
    count,
    judge => List.filled_by(count, holder => envy.opinion(scores, holders, judge, holder)),
  )
}

// Unless they've said otherwise, cousins want copies of whatever they gave points to.
pub fn Mark.is_copy_wanted(self) -> Bool { @wants_copy else (@points > 0) }

pub fn gets_copy(lot: Lot, keepsake: Keepsake, cousin: Size) -> Bool {
  // Nobody is sent a copy of their own original.
  claim if result { lot.holder != cousin }

  // Nobody is left with nothing of a keepsake that they gave points to, unless they chose that.
  claim if points_for(keepsake, cousin) > 0 {
    result or lot.holder == cousin or keepsake.marks[cousin].wants_copy == false
  }

  // Whoever has said gets what they asked for, and nobody else gets a copy that they gave no
  // points.
  claim if keepsake.marks.get(cousin) is some(mark) and mark.wants_copy is some(is_wanted) {
    result == (is_wanted and lot.holder != cousin)
  } else {
    not result or points_for(keepsake, cousin) > 0
  }

  lot.holder != cousin and keepsake.marks[cousin].is_copy_wanted()
}

pub fn Family.choose_copy(edit self, place: Place, cousin: Size, is_wanted: Bool) {
  require @has(place), cousin < @cousins.size
  claim {
    mark = Mark { ..(old self).keepsake(place).marks[cousin], wants_copy: is_wanted }
    @lots == with_mark(old @lots, place, cousin, mark)
  }

  @lots[place.lot].keepsakes[place.at].marks[cousin].wants_copy = is_wanted
}

pub spec fn lot_marks(lot: Lot, cousin: Size) -> [Mark] {
  lot.keepsakes.map(keepsake => keepsake.marks.get(cousin) else Mark {})
}

// One cousin's marks, in the order of the table's rows.
pub spec fn column_of(lots: [Lot], cousin: Size) -> [Mark] {
  claim result.sum(mark => mark.points) == points_spent(lots, cousin)

  last = lots.last() else return []
  column_of(lots[..lots.size - 1], cousin) + lot_marks(last, cousin)
}

pub fn Family.column(self, cousin: Size) -> List<Mark> {
  require cousin < @cousins.size
  claim result == column_of(@lots, cousin)

  var marks = List<Mark>()
  for lot in @lots {
    marks.extend(lot.keepsakes.map(keepsake => keepsake.marks[cousin]))
  }

  marks
}

// The holder, the keepsakes and everyone else's marks are the same.
pub spec fn lot_differs_only_for(cousin: Size, before: Lot, after: Lot) -> Bool {
  after.holder == before.holder
    and after.keepsakes.size == before.keepsakes.size
    and every at in 0..before.keepsakes.size {
      (was, now) = (before.keepsakes[at], after.keepsakes[at])
      now.name == was.name
        and now.marks.size == was.marks.size
        and every other in 0..was.marks.size {
          other == cousin or now.marks[other] == was.marks[other]
        }
    }
}

pub spec fn differs_only_for(cousin: Size, before: Family, after: Family) -> Bool {
  after.cousins == before.cousins
    and after.lots.size == before.lots.size
    and every lot in 0..after.lots.size {
      lot_differs_only_for(cousin, before.lots[lot], after.lots[lot])
    }
}

// Replaces all of one cousin's marks at once.
pub fn Family.set_column(edit self, cousin: Size, marks: [Mark]) {
  require cousin < @cousins.size, marks.size == @column(cousin).size
  require marks.sum(mark => Int(mark.points)) == budget
  claim column_of(@lots, cousin) == marks and points_spent(@lots, cousin) == 100
  claim differs_only_for(cousin, old self, self)
  claim if marks == column_of(old @lots, cousin) { self == old self }

  var lots = List<Lot>(), row = 0
  for at, lot in @lots {
    invariant lots.size == at and row == column_of(@lots[..at], cousin).size
    invariant row <= marks.size and column_of(lots, cousin) == marks[..row]
    invariant every done in 0..at { lot_differs_only_for(cousin, @lots[done], lots[done]) }
    invariant if marks[..row] == column_of(@lots[..at], cousin) { lots == @lots[..at] }
    invariant every other in 0..@cousins.size {
      other == cousin or points_spent(lots, other) == points_spent(@lots[..at], other)
    }

    end = row + lot.keepsakes.size
    lots.push(lot.with_marks(cousin, marks[row..end], @cousins.size))
    row = end
  }

  @lots = lots
}

fn Lot.with_marks(self, cousin: Size, marks: [Mark], count: Size) -> Lot {
  proved require is_complete(self, count) and cousin < count and marks.size == @keepsakes.size
  claim lot_marks(result, cousin) == marks and lot_differs_only_for(cousin, self, result)
  claim if marks == lot_marks(self, cousin) { result == self }
  claim every other in 0..count {
    other == cousin or lot_points(result, other) == lot_points(self, other)
  }

  var lot = copy self
  for at, mark in marks { lot.keepsakes[at].marks[cousin] = mark }
  lot
}
