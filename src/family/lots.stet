// Changes to the rows: adding and removing keepsakes, and tying them into sets.
part of family

// Adds it at the end of the table, as a lot of its own. If the rest are already divided, it goes to
// whoever has the fewest lots, as any lot with no points would.
pub fn Family.add_keepsake(edit self, name: Name) {
  claim fails == (old self).has_keepsake_named(name, none)
  claim if succeeds {
    @lots.size == old @lots.size + 1 and @lots[..@lots.size - 1] == old @lots
  }

  claim if succeeds {
    added = @lots[@lots.size - 1]
    added.keepsakes.size == 1
      and added.keepsakes[0].name == name
      and (every mark in added.keepsakes[0].marks { mark.points == 0 and mark.wants_copy is none })
      and (added.holder is not none) == (old self).is_divided()
  }

  claim if succeeds and @lots[@lots.size - 1].holder is some(holder) {
    every cousin in 0..@cousins.size {
      (old @lots).count(lot => lot.holder == holder)
        <= (old @lots).count(lot => lot.holder == cousin)
    }
  }

  @check_keepsake_name(name, none)
  keepsake = Keepsake { name, marks: List.filled(@cousins.size, Mark {}) }
  counts = List.filled_by(@cousins.size, cousin => @lots.count(lot => lot.holder == cousin))
  holder = if @is_divided() { counts.find_min_by(count => count) } else { none }
  @lots.push(Lot { keepsakes: [keepsake], holder })
}

pub fn Family.remove_keepsake(edit self, place: Place) {
  require @has(place)

  // The rest of its set stays together, with the same holder.
  claim {
    lot = (old @lots)[place.lot]
    if lot.keepsakes.size == 1 {
      @lots == (old @lots).without(place.lot)
    } else {
      @lots == (old @lots).with_item_at(place.lot, Lot {
        ..lot,
        keepsakes: lot.keepsakes.without(place.at),
      })
    }
  }

  if @lots[place.lot].keepsakes.size == 1 {
    @lots.remove(place.lot)
  } else {
    @lots[place.lot].keepsakes.remove(place.at)
  }
}

// Moves all of the lot `joining` to the end of the lot `host`, and returns where that set now is.
// It goes to the host's holder.
pub fn Family.tie(edit self, host: Size, joining: Size) -> Size {
  require host < @lots.size, joining < @lots.size, host != joining
  claim @lots.size == old @lots.size - 1 and result < @lots.size
  claim @lots[result].keepsakes == (old @lots)[host].keepsakes + (old @lots)[joining].keepsakes
  claim @lots[result].holder == (old @lots)[host].holder

  // The other lots are as they were, and in the same order.
  claim @lots == (old @lots).with_item_at(host, @lots[result]).without(joining)

  @lots[host].keepsakes.extend(copy @lots[joining].keepsakes)
  @lots.remove(joining)
  if joining < host { host - 1 } else { host }
}

// Takes a keepsake out of its set, and makes it a lot of its own just below.
pub fn Family.untie(edit self, place: Place) {
  require @has(place), @lots[place.lot].keepsakes.size > 1

  // The rest of the set stays together, and both parts stay with its holder.
  claim {
    set = (old @lots)[place.lot]
    rest = Lot { ..set, keepsakes: set.keepsakes.without(place.at) }
    alone = Lot { ..set, keepsakes: [set.keepsakes[place.at]] }
    @lots == (old @lots)[..place.lot] + [rest, alone] + (old @lots)[place.lot + 1..]
  }

  keepsake = @lots[place.lot].keepsakes.remove(place.at)
  @lots.insert(place.lot + 1, Lot { keepsakes: [keepsake], holder: @lots[place.lot].holder })
}
