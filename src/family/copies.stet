// Who gets a copy of each keepsake.
part of family

// Unless they've said otherwise, cousins want copies of whatever they gave points to.
pub fn Mark.is_copy_wanted(self) -> Bool { @wants_copy else (@points > 0) }

pub fn gets_copy(lot: Lot, keepsake: Keepsake, cousin: Size) -> Bool {
  // Nobody is sent a copy of their own original.
  claim if result { lot.holder != cousin }

  // Nobody is left with nothing of a keepsake that they gave points to, unless they chose that.
  claim if points_for(keepsake, cousin) > 0 {
    result or lot.holder == cousin or keepsake.marks[cousin].wants_copy == false
  }

  // Whoever has said gets what they asked for, and nobody else gets a copy that they gave no
  // points.
  claim if keepsake.marks.get(cousin) is some(mark) and mark.wants_copy is some(is_wanted) {
    result == (is_wanted and lot.holder != cousin)
  } else {
    not result or points_for(keepsake, cousin) > 0
  }

  lot.holder != cousin and keepsake.marks[cousin].is_copy_wanted()
}

pub fn Family.choose_copy(edit self, place: Place, cousin: Size, is_wanted: Bool) {
  require @has(place), cousin < @cousins.size
  claim {
    mark = Mark { ..(old self).keepsake(place).marks[cousin], wants_copy: is_wanted }
    @lots == with_mark(old @lots, place, cousin, mark)
  }

  @lots[place.lot].keepsakes[place.at].marks[cousin].wants_copy = is_wanted
}
