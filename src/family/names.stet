// The rules for names. No two cousins have the same one, since they couldn't tell their packing
// lists apart, and nor do two keepsakes, since whoever packs couldn't tell those apart.
part of family

pub type Name = Text where is_name(it), "must be one line of text, and not blank"

// Names are printed, so they can't hold anything that a printer or a terminal would act on.
fn is_name(text: Str) -> Bool {
  not unicode.trim(text).is_empty() and not text.chars.any(char => char.is_unsafe_to_print())
}

fn is_same_name(first: Str, second: Str) -> Bool {
  unicode.name_key(first) == unicode.name_key(second)
}

fn has_repeat(names: [Name]) -> Bool {
  Set.of(names.map(name => unicode.name_key(name))).size < names.size
}

pub spec fn Family.has_cousin_named(self, name: Name, except: Size?) -> Bool {
  any cousin in 0..@cousins.size { except != cousin and is_same_name(name, @cousins[cousin]) }
}

fn Family.check_cousin_name(self, name: Name, except: Size?) {
  for cousin, taken in @cousins {
    if except != cousin and is_same_name(name, taken) { fail Refusal.name_taken(taken) }
  }
}

pub fn Family.rename_cousin(edit self, cousin: Size, name: Name) {
  require cousin < @cousins.size
  claim fails == (old self).has_cousin_named(name, cousin)
  claim if succeeds { @cousins == (old @cousins).with_item_at(cousin, name) }
  claim @lots == old @lots

  @check_cousin_name(name, cousin)
  @cousins[cousin] = name
}

pub spec fn Family.has_keepsake_named(self, name: Name, except: Place?) -> Bool {
  any place: Place {
    @has(place) and except != place and is_same_name(name, @keepsake(place).name)
  }
}

fn Family.check_keepsake_name(self, name: Name, except: Place?) {
  claim fails == @has_keepsake_named(name, except)

  for place in @places() {
    taken = @keepsake(place).name
    if except != place and is_same_name(name, taken) { fail Refusal.name_taken(taken) }
  }
}

pub fn Family.rename_keepsake(edit self, place: Place, name: Name) {
  require @has(place)
  claim fails == (old self).has_keepsake_named(name, place)
  claim if succeeds {
    @lots == with_keepsake(old @lots, place, Keepsake { ..(old self).keepsake(place), name })
  }

  @check_keepsake_name(name, place)
  @lots[place.lot].keepsakes[place.at].name = name
}
